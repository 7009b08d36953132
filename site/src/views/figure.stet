// One islander, drawn round (0, 0).
import ../rules/cast { Person }
import ../rules/island { Color }

table hair_behind(person: Person) -> Str {
  :ada => "M-33-22a33 33 0 0 1 66 0l4 32q-37 14-74 0z"
  :dot => "M-43-44a14 14 0 1 0 28 0a14 14 0 1 0-28 0M15-44a14 14 0 1 0 28 0a14 14 0 1 0-28 0"
  :fay => "M-12-54a12 12 0 1 0 24 0a12 12 0 1 0-24 0"
  :bo  => "M-32-18a12 12 0 0 1-2-20a13 13 0 0 1 16-15a20 20 0 0 1 36 0a13 13 0 0 1 16 15a12 12 0 0 1-2 20z"
  :cy  => "M-24-40l-3-16 13 6 5-13 9 10 11-10 3 13 14-5-4 15z"
  :eli => "M-40-24a10 12 0 1 0 20 0a10 12 0 1 0-20 0M20-24a10 12 0 1 0 20 0a10 12 0 1 0-20 0"
}

table fringe(person: Person) -> Str {
  :ada         => "M-33-20a33 33 0 0 1 66 0q-8-10-13-21q-22 14-46 10z"
  :dot or :fay => "M-33-20a33 33 0 0 1 66 0q-8-17-33-21q-25 4-33 21z"
  :bo or :cy   => "M-32-27a33 33 0 0 1 64 0q-32-20-64 0z"
  :eli         => "M-24-33q10-9 19-3v3zM24-33q-10-9-19-3v3zM-15 1q7-10 15-5q8-5 15 5q-9 2-15-1q-6 3-15 1z"
}

// `eyes` is none when they're drawn as they seem to someone who doesn't know their color.
pub view Figure(person: Person, eyes: Color?) {
  <ellipse class="shadow" cy="42" rx="34" ry="10"/>
  <path d={hair_behind(person)} fill={person.hair}/>
  <path d="M-27 42q0-35 27-35t27 35z" fill={person.shirt}/>
  <circle cy="-19" r="32" fill={person.skin}/>
  <path class="mouth" d="M-6 3q6 5 12 0"/>
  <path d={fringe(person)} fill={person.hair}/>
  for x in [-14, 14] {
    <g class="eye {eyes?.name else "unseen"}" transform="translate({x} -18)">
      <circle class="white" r="12.5"/>
      if eyes is none {
        <text y="6.5">"?"</text>
      } else {
        <circle class="iris" r="9.5"/>
        <circle class="pupil" r="3.6"/>
        <circle class="white" cx="3.4" cy="-3.6" r="2.2"/>
      }
    </g>
  }
  <rect class="tag {eyes?.name else "unseen"}" x="-29" y="32" width="58" height="28" rx="14"/>
  <text class="name {eyes?.name else "unseen"}" y="53">{person.title}</text>
}
