// A picture of the barge, with its silos as they are on the morning of the sheet's current day.
import ../book
import ../rules/orders { Prospect }
import ../rules/silo { Contents, Silo }
import ../rules/words
import ../sheet/cursor
import ./outlook
import ../rules/units

const deck_left = 34.0
const deck_width = 262.0
const silo_top = 40.0
const silo_height = 70.0
const silos_in_a_section = 5

pub view BargePicture() {
  count = book.farm.silos.size
  sections = max(count.ceil_div(silos_in_a_section), 1)

  <figure class="barge">
    for i in 0..sections {
      <Section first={count * i / sections} end={count * (i + 1) / sections}/>
    }
    <figcaption>
      if cursor.day == book.today {
        "The barge this morning"
      } else {
        "The barge on the morning of {words.day(cursor.day)}"
      }
    </figcaption>
  </figure>
}

view Section(first: Int, end: Int) {
  states = book.forecast.on(cursor.day).silos
  pitch = min(deck_width / F64(max(end - first, 1)), 66.0)
  left = deck_left + (deck_width - pitch * F64(end - first)) / 2.0

  <svg viewBox="0 -16 328 206" role="group" aria-label="The barge's silos">
    <Fjord/>
    <path class="hull" d="M8 126 H322 L310 166 H18 Z"/>
    <path class="rail" d="M8 126 H322"/>
    <path class="wheelhouse" d="M11 126 V98 H29 L32 108 V126 Z M19 98 V82"/>
    <rect class="window" x="15" y="102" width="12" height="7" rx="1"/>
    for index in first..end {
      silo = book.farm.silos.get(index) else continue
      <g transform="translate({left + pitch * (F64(index - first) + 0.5)} 0)" data-silo={index}>
        <Tank silo={silo} contents={states[index].morning} width={pitch * 0.74}/>
        <SiloName name={silo.name} width={pitch - 2.0}/>
        <Plate prospect={outlook.prospects[index]}/>
      </g>
    }
    <path class="wave" d="M0 163 q20 -5 41 0 t41 0 t41 0 t41 0 t41 0 t41 0 t41 0 t41 0 V190 H0 Z"/>
  </svg>
}

view Fjord() {
  <rect class="sky" y="-16" width="328" height="206"/>
  <path
    class="far-hills"
    d="M0 74 L38 22 L70 56 L118 8 L168 62 L206 30 L244 58 L290 14 L328 52 V150 H0 Z"
  />
  <path
    class="snow"
    d="M118 8 L101 25 L112 22 L119 30 L126 21 L134 25 Z M290 14 L275 28 L285 26 L291 33 L296 25 L304 28 Z M38 22 L28 36 L37 32 L42 37 L49 34 Z"
  />
  <path class="near-hills" d="M0 96 L46 70 L104 104 L172 82 L240 108 L296 76 L328 90 V150 H0 Z"/>
  <rect class="sea" y="120" width="328" height="70"/>
}

view Tank(silo: Silo, contents: Contents, width: F64) {
  filled = silo_height * min(F64(contents.kg) / F64(silo.capacity), 1.0)
  (half, bottom) = (width / 2.0, silo_top + silo_height)
  hopper = "M{-half} {bottom} H{half} L4 125 H-4 Z"

  <title>"{silo.name} holds {outlook.contents_text(contents)}"</title>
  <rect class="tank" x={-half} y={silo_top} width={width} height={silo_height}/>
  <path class="tank" d={hopper}/>
  if contents.kg > 0 and contents.pellet is some(pellet) {
    <g class="feed pellet-{pellet.name}">
      <rect x={-half} y={bottom - filled} width={width} height={filled}/>
      <path d={hopper}/>
    </g>
    <text class="size" y={silo_top + 13.0}>{pellet.label()}</text>
  }
  <path
    class="frame"
    d="M{-half} 126 V{silo_top} H{half} V126 M{-half} {bottom} L-4 125 M{half} {bottom} L4 125"
  />
  <path class="roof" d="M{-half - 1.5} {silo_top} L0 {silo_top - 7.0} L{half + 1.5} {silo_top} Z"/>
  <text class="tonnes" y={silo_top - 12.0}>"{words.in_tonnes(contents.kg)} t"</text>
}

// It's HTML, so that a long name wraps and stays clear of its neighbors.
view SiloName(name: Str, width: F64) {
  <foreignObject x={-width / 2.0} y="-14" width={width} height="29">
    <div class="name"><span>{name}</span></div>
  </foreignObject>
}

// The empty date, painted on the hull under its silo.
view Plate(prospect: Prospect) {
  (first, second) = match prospect {
    :empty => (Text("empty"), Text("now"))
    :runs_out(day) => (Text("empty"), words.date(day))
    :lasts => (Text("lasts"), "{units.days_ahead}+ d")
  }

  <g class="plate">
    <text y="139">{first}</text>
    <text class="date" y="153">{second}</text>
  </g>
}
