// The family tree of the latest throw, which grows as the rabbits fly.
import extra/zoomable { Zoomable }
import ../game
import ../rules/cascade { Cascade }
import ../rules/family { Member, family_of }
import ../rules/hats { Trick }
import ../rules/stage { Point }
import ./rabbit { RabbitFace }

const column_width = 62.0
const row_height = 58.0

// How far below a troupe its hat is drawn.
const hat_drop = 23.0

fn place(member: Member) -> Point {
  Point { x: (member.column + 0.5) * column_width, y: 22.0 + F64(member.generation) * row_height }
}

pub view FamilyTree(cascade: Cascade) {
  live family = family_of(cascade)
  live width = F64(@family.columns) * column_width
  live bottom = F64(@family.generations) * row_height + 12.0

  // A small family gets a margin, so that it isn't blown up to fill the frame.
  live margin = max(12.0, (300.0 - @width) / 2.0)

  <Zoomable label="Family tree" fills most={4.0}>
    <svg
      class="family"
      viewBox="{-@margin} 0 {@width + 2.0 * @margin} {@bottom + 34.0}"
      role="img"
      aria-label="Each troupe, and the hat that it went into"
    >
      <rect class="wicker" y={@bottom} width={@width} height="28" rx="8"/>
      for member in @family.members {
        if game.tick >= member.flight.troupe.start {
          <Ties member={member} members={@family.members} bottom={@bottom}/>
        }
      }
      for member in @family.members {
        if game.tick >= member.flight.troupe.start { <Portrait member={member}/> }
      }
    </svg>
  </Zoomable>
}

// The lines from a troupe to its parent, to the basket, and to the partner that it waited for.
view Ties(member: Member, members: [Member], bottom: F64) {
  live here = place(member)

  <g class.lit={game.lit_flights.has(member.id)}>
    if member.flight.troupe.parent is some(parent) {
      from = place(members[parent])
      <path class="tie" d="M {from.x} {from.y} V {@here.y - 18.0} H {@here.x} V {@here.y}"/>
    }
    if member.flight.visit is none and game.tick >= member.flight.end() {
      <path class="drop" d="M {@here.x} {@here.y} V {bottom}"/>
      <text class="landed" x={@here.x} y={bottom + 20.0}>"{member.flight.landed()}"</text>
    }
    if member.fetched_by is some(partner) and game.tick >= members[partner].flight.end() {
      to = place(members[partner])
      middle = (@here.x + to.x) / 2.0
      <path
        class="match"
        transform="translate(0 {hat_drop})"
        d="M {@here.x} {@here.y} C {middle} {@here.y + 24.0} {middle} {to.y + 24.0} {to.x} {to.y}"
      />
    }
  </g>
}

view Portrait(member: Member) {
  <g
    class="member"
    class.lit={game.lit_flights.has(member.id)}
    transform="translate({place(member).x} {place(member).y})"
    on.pointerenter={game.spotlight(member.id)}
    on.pointerleave={if not event.touch { game.spotlight(none) }}
  >
    <rect class="troupe-tag" x="-21" y="-11" width="42" height="22" rx="11"/>
    <g transform="translate(-9 2) scale(0.62)"><RabbitFace/></g>
    <text class="size" x="9" y="5.5">"{member.flight.troupe.rabbits}"</text>
    if member.flight.visit is some(visit) and game.tick >= member.flight.end() {
      <SmallHat trick={visit.trick} letter={game.letters[visit.hat]}/>
    }
  </g>
}

view SmallHat(trick: Trick, letter: Str) {
  <g class="rule-{trick.rule.name}" transform="translate(0 {hat_drop})">
    <path class="small-hat" d="M -21 -10 H 21 V -8 H 15 L 16 9 H -16 L -15 -8 H -21 Z"/>
    <text class="sign" y="4.5">{trick.rule.sign}</text>
    <text class="letter" x="-25" y="7">{letter}</text>
    if trick.leaves_one_waiting() {
      <g class="waiting" transform="translate(23 7) scale(0.48)"><RabbitFace/></g>
    }
    if trick.troupes == 0 {
      <text class="fate" y="23">
        if trick.rule == :pair { "held" } else { "gulp!" }
      </text>
    }
  </g>
}
