// What the browser keeps between visits. Reading it checks every rule of the types that it holds,
// so a save that breaks one is unreadable.
import json { Json }
import ./progress { Progress }

pub data Save { progress: Progress, has_played: Bool }

pub Save is Json

pub proof fn reads_back(save: Save) { claim json.try_decode<Save>(json.encode(save)) == save }
