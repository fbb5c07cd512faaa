// What the colors of the trails mean.
table Trail | meaning: Str {
  stars     | "by the stars"
  field     | "by the field"
  both      | "by both"
  unguided  | "by no compass"
  misled    | "misled"
  followed  | "the followed bird"
  twin      | "a twin"
}

pub view Legend() {
  <ul class="legend" aria-label="The colors of the trails">
    for trail in Trail.all { <li class="trail-{trail.name}">{trail.meaning}</li> }
  </ul>
}
