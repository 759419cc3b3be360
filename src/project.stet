// A student's project.
import json { Json }

pub type Name = Text
  where not it.is_blank() and it.char_count() <= 200, "must have 1 to 200 characters"

pub type Hazard = people | animals | chemicals | microbes
pub Hazard is Json

pub data Project { teacher_id: Text, title: Name, student: Name, hazards: Set<Hazard> }
