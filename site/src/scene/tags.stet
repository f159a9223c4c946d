// Shows who's with whom. A teacher and their pupils wear tags of one color, beside their names.
import ../rules/band { Band }
import ../rules/plan { Pairing, Plan, name_of }
import ../rules/playing { Musician }
import ./spots { spot_of }

const sectional_color: Literal = "#6fe0b0"

// Twelve players and the arranger can make six groups.
const lesson_colors: List<Literal> = [
  "#ffd95c", "#b9a8ff", "#7fd0ff", "#ff9db8", "#ffa05e", "#f6efe2",
]

// A group keeps its color all evening, since that goes by the whole plan.
fn color_of(teacher: Musician, plan: Plan) -> Literal {
  teachers = Set.of(plan.lessons().map(lesson => lesson.teacher)).keys()
  if teachers.find(teacher) is some(at) { lesson_colors[at] } else { sectional_color }
}

fn short_label_for(pairing: Pairing, band: Band) -> Text {
  match pairing.teacher {
    :arranger => "w/Pearl"
    :player(id) => "w/{band.name(id)}"
    :drillmaster => "sectional"
  }
}

// `pairings` are those of the plan that are to be shown.
pub view Tags(band: Band, plan: Plan, pairings: List<Pairing>) {
  for teacher in Set.of(pairings.map(pairing => pairing.teacher)).keys()
      key name_of(band, teacher) {
    color = color_of(teacher, plan)
    label = if teacher == :drillmaster { "sectional" } else { "teaching" }
    <Tag wearer={teacher} color={color} label={label} short_label={label} is_teacher={true}/>
    for pairing in pairings if pairing.teacher == teacher key pairing.pupil {
      <Tag
        wearer={:player(pairing.pupil)}
        color={color}
        label={if pairing.is_place() { "in sectional" } else { "with {name_of(band, teacher)}" }}
        short_label={short_label_for(pairing, band)}
        is_teacher={false}
      />
    }
  }
}

// A narrow screen shows the short label, in larger letters.
view Tag(wearer: Musician, color: Literal, label: Text, short_label: Text, is_teacher: Bool) {
  live spot = spot_of(wearer)

  <g
    class="with"
    class.teacher={is_teacher}
    transform="translate({@spot.x} {@spot.y - if @spot.is_on_rack() { 166 } else { 13 }})"
  >
    <rect x="-48" y="-10" width="96" height="20" rx={if is_teacher { 2 } else { 10 }} fill={color}/>
    <text class="full" y="4">{label}</text>
    <text class="short" y="6">{short_label}</text>
  </g>
}
