// A routine's style is for the program and the judge. It has no bearing on the division.
pub table Style   | label: Str {
  ballet          | "Ballet"
  contemporary    | "Contemporary"
  folk            | "Folk"
  hip_hop         | "Hip-hop"
  jazz            | "Jazz"
  lyrical         | "Lyrical"
  musical_theater | "Musical theater"
  tap             | "Tap"
  open            | "Open"
}
