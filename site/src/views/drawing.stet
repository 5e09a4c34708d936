// A section through the house, with the state of the test marked on it.
import ../rules/elevation { Spot, Storey, ridge }
import ../rules/logbook { Finding }
import ../rules/pad
import ../rules/route
import ../rules/sheet { Sheet }
import ../rules/house { Floor }

const longest_name = 19

pub view Drawing(form: Sheet, now: Moment) {
  live storeys = elevation.storeys(form.house)

  fn bottom_of(floor: Floor) -> Int {
    @storeys.first_where(it => it.floor == floor)?.bottom else ridge
  }

  ground = bottom_of(:ground)
  late = route.out_of_reach(form, now)

  <figure>
    <svg
      viewBox="0 0 336 {max(ground, bottom_of(:cellar)) + 14}"
      role="img"
      aria-label="A section through the house"
    >
      <defs>
        <pattern id="bricks" width="12" height="10" patternUnits="userSpaceOnUse">
          <path class="fine" d="M0 0H12M0 5H12M3 0V5M9 5V10"/>
        </pattern>
      </defs>
      for storey in @storeys { <Walls storey={storey}/> }
      <path class="wall" d="M0 {ground}H336"/>
      <Flue form={form} now={now} foot={bottom_of(form.house.hearth_floor())}/>
      for spot in @storeys.flat_map(storey => storey.spots) key spot.place.id {
        <PlaceMark
          spot={spot}
          finding={form.log.standing(spot.place.id)?.finding}
          is_called={route.called(form) == spot.place}
          is_late={late.has(spot.place)}
        />
      }
    </svg>
    <figcaption class="caption">
      if late.is_empty() {
        "Section through the flue. Not to scale."
      } else {
        "The smoke won't last for the dashed boxes."
      }
    </figcaption>
  </figure>
}

view Walls(storey: Storey) {
  (top, bottom) = (storey.top, storey.bottom)

  if storey.floor == :loft {
    <path class="wall roof" d="M14 {bottom}V{top}L166 {top - 26}L284 {top}L330 {bottom}Z"/>
  } else {
    rise = F64(bottom - top) / 7.0
    <rect class="wall" x="14" y={top} width="308" height={bottom - top}/>
    for step in 0..7 {
      <path class="stair" d="M{273 + step * 7} {F64(bottom) - F64(step) * rise}v{-rise}h7"/>
    }
  }
  <text class="caption" x="82" y={top + 16}>{storey.floor.label}</text>
}

view Flue(form: Sheet, now: Moment, foot: Int) {
  fn is_sealed(name: Str) -> Bool {
    form.seals.any(seal => seal.name == name and seal.is_in_place())
  }

  <rect class="solid" x="24" y="34" width="44" height={foot - 34}/>
  <rect fill="url(#bricks)" x="24" y="34" width="44" height={foot - 34}/>
  <path class="solid" d="M20 28h52v7h-52zM35 28l2-18h18l2 18z"/>
  <path class="solid" d="M38 35V{foot - 36}l-8 12V{foot}h32v-24l-8-12V35z"/>
  if form.is_in_round() {
    <g
      class="fumes"
      opacity={0.15 + 0.85 * F64(route.smoke_left(form, now)) / F64(form.pace.smoke)}
    >
      <path class="column" d="M46 36V{foot - 4}"/>
      <path class="puffs" d="M46 {foot - 10}V42"/>
    </g>
  } else if form.stage is :warming(_) {
    <path class="heat" d="M43 {foot - 30}V38M49 {foot - 38}V38"/>
    <path
      class="flame"
      d="M46 {foot - 2}c-13 0-8-12-4-15c0 4 2 4 2 4c-1-5 1-9 3-11c0 7 14 22-1 22z"
    />
  }
  if is_sealed(pad.top_seal) {
    <rect class="seal top" x="32" y="3" width="28" height="9" rx="2"/>
  }
  if is_sealed(pad.bottom_seal) {
    <rect class="seal bottom" x="27" y={foot - 26} width="38" height="25" rx="2"/>
  }
}

view PlaceMark(spot: Spot, finding: Finding?, is_called: Bool, is_late: Bool) {
  <g
    class="spot {finding?.name else "open"}"
    class.late={is_late}
    class.here={is_called}
    transform="translate(82 {spot.y})"
  >
    if is_called {
      <rect class="highlight" x="-5" y="-12" width="192" height="24"/>
    }
    <rect class="box" y="-8" width="16" height="16"/>
    match finding {
      some(:clear) => <path class="pen" d="M3 -1l5 6l10-16"/>
      some(:no_access) => <path class="pen" d="M-2 0h20"/>
      some(:smoke) => {
        <path class="pen" d="M1 -8l15 16M16 -9l-16 17"/>
        <path class="wisp" d="M-34 3q5-9 10-3t10-2t10-2"/>
      }
      none => {}
    }
    <text class="typed" x="24" y="5">{shortened(spot.place.name)}</text>
  </g>
}

fn shortened(name: Str) -> Text {
  if name.char_count() <= longest_name { name } else { "{name.first_bytes(longest_name - 1)}…" }
}
