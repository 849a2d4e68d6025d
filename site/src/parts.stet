// The parts of the drawing of the hall, from the back to the front. A feature or a piece of
// groundwork may stand for one of them.
import json { Json }

pub table Part   | label: Str       | is_groundwork: Bool {
  auditorium     | "Auditorium"     | false
  foyer          | "Foyer"          | false
  dressing_rooms | "Dressing rooms" | false
  pit            | "Pit"            | true
  basement       | "Basement"       | true
  roof           | "Roof trusses"   | true
  grid           | "Rigging grid"   | true
  gallery        | "Gallery"        | true
  shaft          | "Lift shaft"     | true
  lighting       | "Lighting"       | false
  canopy         | "Canopy"         | false
  organ          | "Organ"          | false
  choir          | "Choir"          | false
  stage_lift     | "Stage lift"     | false
  seating        | "Front seats"    | false
  rehearsal_room | "Rehearsal room" | false
  studio         | "Studio"         | false
  cafe           | "Café"           | false
  terrace        | "Terrace"        | false
  solar          | "Solar panels"   | false
  fountain       | "Fountain"       | false
}

pub Part is Json
