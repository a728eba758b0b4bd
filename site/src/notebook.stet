// Everything that's kept on the phone.
import json { Json }
import ./tally { Tally }

pub data Notebook is Json { current: Tally = Tally() }
