// Hester in her room. The same drawing serves for your picture of her and for the woman herself.
import ../rules/calendar { Year }
import ../rules/facts { Fact, Openness, Topic }
import ../rules/life { Life }
import ../rules/picture { Note, Picture }
import ./colours { clay_colour, glaze_colour }
import ./company { Heart, Standing, Young }
import ./house { House }
import ./keepsakes { Father, Homecoming, Purpose }
import ./people { hester }
import ./pottery { Bowl, BowlShape, bowl_of, pictured_bowl }

// `strength` is the opacity that the fact is drawn with.
data Layer { fact: Fact, strength: F64 }

// There's a layer for each topic, in their order.
pub type Likeness { layers: List<Layer>, bowl: Bowl, openness: Openness }

pub fn Likeness.from_life(life: Life, openness: Openness) -> Likeness {
  layers = Topic.all.map(topic => Layer { fact: life.about(topic), strength: 1.0 })
  Likeness { layers, bowl: bowl_of(life), openness }
}

pub fn Likeness.from_picture(picture: Picture, now: Year, openness: Openness) -> Likeness {
  notes = Topic.all.map(topic => picture.note(topic))
  layers = notes.map(note => Layer { fact: note.fact, strength: strength(note, now) })
  Likeness { layers, bowl: pictured_bowl(picture), openness }
}

const faintest = 0.36
const fade_a_year = 0.06

// A fact fades for as long as she doesn't mention it.
fn strength(note: Note, now: Year) -> F64 {
  if note.denied is not none { return faintest }
  max(faintest, 1.0 - fade_a_year * F64(now - note.heard))
}

const behind_bench: List<Topic> = [:house, :father, :heart, :young, :looks]
const on_bench: List<Topic> = [:homecoming, :clay, :glaze, :pots, :bowls]

pub view Portrait(likeness: Likeness, label: Str) {
  <svg class="portrait" viewBox="0 0 480 240" role="img" aria-label={label}>
    <rect width="480" height="240" fill="#f6eedc"/>
    for topic in behind_bench { <Part topic={topic} likeness={likeness}/> }
    <rect y="192" width="480" height="48" fill="#c49a68"/>
    <path d="M0 193H480M0 236H480" stroke="#8a6140" stroke-width="3"/>
    <rect y="234" width="480" height="12" fill="#8a6140"/>
    for topic in on_bench { <Part topic={topic} likeness={likeness}/> }
  </svg>
}

view Part(topic: Topic, likeness: Likeness) {
  Layer { fact, strength } = likeness.layers[Int(topic)]

  <g class="part-{topic.name}" data-fact={fact.name} opacity={strength.to_fixed(2)}>
    match topic {
      :bowls => <g transform="translate(240 226) scale(0.38)"><BowlShape bowl={likeness.bowl}/></g>
      :clay => <Clay fact={fact}/>
      :glaze => <GlazeBucket fact={fact}/>
      :house => <House fact={fact}/>
      :heart => <Heart fact={fact}/>
      :young => <Young fact={fact}/>
      :looks => <Standing x={240} y={72} size={1.06} person={hester(fact, likeness.openness)}/>
      :pots => <Purpose fact={fact}/>
      :father => <Father fact={fact}/>
      :homecoming => <Homecoming fact={fact}/>
    }
  </g>
}

view Clay(fact: Fact) {
  <ellipse cx="150" cy="223" rx="29" ry="5" fill="#e6d6b4"/>
  <path
    d="M130 222L128 207Q130 201 137 201L146 195Q156 193 161 199L169 202L172 222Z"
    fill={clay_colour(fact)}
    stroke="#3a2a1c88"
  />
  <path d="M140 206q4 4 2 9M149 204q4 5 2 10" fill="none" stroke="#00000038" stroke-width="1.5"/>
}

view GlazeBucket(fact: Fact) {
  <path d="M340 198L352 178" stroke="#6d4a2e" stroke-width="3.5" stroke-linecap="round"/>
  <path d="M316 199H354L350 225H320Z" fill="#aab0b0" stroke="#3a2a1c88"/>
  <path
    d="M316 199Q335 191 354 199Q350 203 343 203V214Q340 218 338 214V204H329V209Q327 212 325 209V203Q319 202 316 199Z"
    fill={glaze_colour(fact)}
    stroke="#3a2a1c88"
  />
}
