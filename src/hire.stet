// One shared hire, as it's saved.
import ../share/details { Details, ShortText }

// `site` is where the machine has to go on their days, such as a lot number.
pub data Builder { id: Text, site: ShortText = "" }

pub data Hire {
  organiser_id: Text,
  details: Details,
  invite_code: Text,        // Anyone who has this can join.
  builders: List<Builder>,  // in the order that they joined, so the organiser is first
}

pub fn Hire.has_builder(self, id: Str) -> Bool { @builders.any(builder => builder.id == id) }
