<!doctype html>
<html lang="en">
<head>
  <meta charset="utf-8">
  <meta name="viewport" content="width=device-width, initial-scale=1">
  <meta name="description" content="Scores each stretch of water main on a night step test, and counts the valves still to reopen.">
  <title>Night Step Test Tally</title>
  %SCRIPTS%
  %STYLES%
</head>
<body></body>
</html>
