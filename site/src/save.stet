// What the browser keeps between visits. Reading it checks every rule of the types that it holds,
// so a save that breaks one is unreadable.
import json { Json }
import ./progress { Progress }

pub data Save { progress: Progress, has_played: Bool }

pub Save is Json

// Only an edited save has so many put-backs that counting more could overflow.
pub fn Save.is_believable(self) -> Bool {
  @progress.pigs.all(pig => pig.put_backs < Int.max_value() / 2)
}

pub proof fn reads_back(save: Save) { claim json.try_decode<Save>(json.encode(save)) == save }
