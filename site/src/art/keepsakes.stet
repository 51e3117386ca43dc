// Her opinions, as they show in the things that she keeps about her.
import ../rules/facts { Fact }
import ./house { Dots }
import ./people { Figure, Person }

const father = Person {
  hair: :short,
  hair_colour: "#6b5c4c",
  coat: "#4a3d30",
  skin: "#dcc39c",
  age: :old,
  mouth: :down,
}

// Father's photograph.
pub view Father(fact: Fact) {
  <g transform="translate(434 48)">
    <circle cy="-38" r="1.8" fill="#33291f"/>
    match fact {
      :forgotten => <rect
        x="-22"
        y="-27"
        width="44"
        height="54"
        fill="#ffffff66"
        stroke="#00000018"
      />
      :unforgiven => {
        <Frame/>
        <path d="M-19-24H19V24H-19Z" fill="#b79b72"/>
        <path d="M-19-6L0-38L19-6M-19-24L19 24M19-24L-19 24" fill="none" stroke="#6d5a46"/>
      }
      :echoed => <Frame>
        <Photograph person={Person { ..father, hair: :bun, has_apron: true }}/>
      </Frame>
      :forgiven => {
        <Frame><Photograph person={Person { ..father, mouth: :slight }}/></Frame>
        <path d="M-26 30Q0 42 26 30" fill="none" stroke="#5d8a4a" stroke-width="5"/>
        <Dots at="M-22 29h0M0 36h0M22 29h0" colour="#e9b63c"/>
        <Dots at="M-11 33h0M11 33h0" colour="#d9644a"/>
      }
      else => <Frame><Photograph person={father}/></Frame>
    }
  </g>
}

view Frame(children: view() = view() {}) {
  <path d="M-12-27L0-38L12-27" fill="none" stroke="#6d5a46"/>
  <rect x="-23" y="-28" width="46" height="56" fill="#553a24"/>
  children()
}

view Photograph(person: Person) {
  <svg x="-19" y="-24" width="38" height="48" viewBox="-44 -48 88 111">
    <rect x="-44" y="-48" width="88" height="111" fill="#efe2c6"/>
    <Figure person={person}/>
  </svg>
}

// The big case that she sailed with.
pub view Homecoming(fact: Fact) {
  <g transform="translate(62 224)">
    if fact == :rooted {
      <path d="M-24-36V-56M0-36V-64M24-36V-54" stroke="#4e7a4c" stroke-width="3"/>
      <Dots at="M-32-41h0M-16-43h0M-7-47h0M8-43h0M17-41h0M32-42h0" colour="#5d8a4a"/>
      <Dots at="M-27-58h0M-21-60h0M-3-66h0M3-66h0M0-71h0M21-57h0M27-56h0" colour="#d23c2e"/>
    } else {
      <path
        d="M-11-38V-45H11V-38"
        fill="none"
        stroke="#4a2d1a"
        stroke-width="3.5"
        stroke-linejoin="round"
      />
    }
    <rect x="-42" y="-38" width="84" height="38" rx="4" fill="#7a4326"/>
    <path d="M-26-38V0M26-38V0" stroke="#4a2d1a" stroke-width="4"/>
    match fact {
      :back_soon => <Label words="DEVON"/>
      :homesick => {
        <Label words="HOME"/>
        <path d="M14-47H42L37-39H19ZM24-47V-56H31V-47Z" fill="#2d4f8a"/>
      }
      :some_day => <path
        d="M-42-38L-14-14M-42-38L-8-28M-42-38L-34-6M-31-35Q-32-30-39-27M-19-31Q-25-22-36-16"
        fill="none"
        stroke="#f4f0e6"
        stroke-width="0.9"
      />
      :afraid => <path
        d="M-42-24H42M-42-15H42M-8-38L6 0M8-38L-6 0"
        stroke="#dcc48e"
        stroke-width="3"
      />
      :come_here => {
        <path d="M-36-38Q-30-48-36-60Q0-66 36-60Q30-48 36-38Z" fill="#fdfbf4" stroke="#c9b999"/>
        <Label words="COME"/>
      }
      else => {}
    }
  </g>
}

view Label(words: Str) {
  <rect x="-20" y="-26" width="40" height="15" fill="#f6edd4"/>
  <text y="-15" font-size="9" font-weight="700" text-anchor="middle" fill="#33291f">{words}</text>
}

// What she has done with the pot at the end of her bench.
pub view Purpose(fact: Fact) {
  <g transform="translate(430 224)">
    match fact {
      :for_art => {
        <path d="M-22 0V-42H22V0Z" fill="#fbf8f0"/>
        <path
          d="M-8-42Q-26-62-8-84Q2-96 14-100Q6-84 17-70Q22-54 8-42ZM-5-62A6 8 0 1 0 7-62A6 8 0 1 0-5-62"
          fill="#33505c"
          fill-rule="evenodd"
        />
      }
      :for_money => {
        <Jug/>
        <g transform="rotate(-12)"><Label words="SALE"/></g>
      }
      :for_protest => {
        <path d="M0-40V-72" stroke="#6d4a2e" stroke-width="3"/>
        <circle cy="-88" r="20" fill="#fbf8f0"/>
        <path
          d="M0-103A15 15 0 1 0 0.1-103V-73M-10-77L0-88L10-77"
          fill="none"
          stroke="#33291f"
          stroke-width="3"
        />
        <Jug/>
      }
      :for_nothing => <path
        d="M-30 0L-27-22L-17-13L-11-25L-4 0ZM2 0L12-14L20-2ZM23 1L33-8L36 2Z"
        fill="#d8c9a8"
        stroke="#6d5a46"
      />
      :for_prayer => {
        <circle cy="-72" r="20" fill="#ffe9a0" opacity="0.6"/>
        <path d="M-4-42V-64H4V-42Z" fill="#fdfbf4"/>
        <path d="M0-65Q-8-71 0-83Q8-71 0-65Z" fill="#ee9d2b"/>
        <Jug/>
      }
      else => {
        <path d="M-4-40L-11-64M5-40L10-68" stroke="#a97a44" stroke-width="3"/>
        <ellipse cx="-12" cy="-69" rx="5.5" ry="8" fill="#a97a44"/>
        <ellipse cx="11" cy="-73" rx="5.5" ry="8" fill="#a97a44"/>
        <Jug/>
      }
    }
  </g>
}

view Jug() {
  <path d="M13-38Q34-36 17-12" fill="none" stroke="#d8c9a8" stroke-width="5"/>
  <path d="M-13 0Q-24-20-11-36L-16-45H12L11-36Q24-20 13 0Z" fill="#d8c9a8" stroke="#6d5a46"/>
}
