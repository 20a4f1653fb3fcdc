// The list of what only a refused file has. It may tell of a repair that isn't marked here.
import json { Json }

pub data Mention { at: Moment, text: Text, is_repair: Bool }

// `record` is the model and then the number, as the file spelled it.
pub data Divergence is Json { record: Text, only_in_file: List<Mention> }
