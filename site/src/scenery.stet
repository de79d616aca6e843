// The meadow. It has no straight lines, which a player could steer by, and its trees and animals
// keep to the corners that no kick reaches.
import random

import ./fairness { field_bottom, field_half_width, field_top }

const tufts = scatter(seed: 3, count: 150, shape: "l-12 -22m12 22v-30m0 30l13 -21")
const daisies = scatter(seed: 8, count: 46, shape: "h0m34 18h0m-12 -44h0")

// Path data that repeats one small shape all over the field.
fn scatter(seed: Int = 0, count: Int = 0, shape: Str = "") -> Text {
  var rng = random.new(seed), path = ""
  for _ in 0..count {
    x = (2.0 * rng.float() - 1.0) * field_half_width
    y = field_top + rng.float() * (field_bottom - field_top)
    path.add("M{x.round()} {y.round()}{shape}")
  }

  path
}

pub view Meadow() {
  <path
    class="clover"
    d="M-1500 -400q260 -330 640 -260t520 -390h-1160zM1500 300q-420 90 -520 480t-760 770h1280z"
  />
  <path class="tufts" d={tufts}/>
  <path class="daisies" d={daisies}/>
  <Pond/>
  <Sheep x={620} y={1330} turn={-25}/>
  <Sheep x={1290} y={760} turn={200}/>
  <Sheep x={-1290} y={-470} turn={70}/>
  <Tree x={-1370} y={-930} size={1.25}/>
  <Tree x={-1010} y={-1050} size={0.8}/>
  <Tree x={1470} y={-1010} size={0.95}/>
  <Tree x={1500} y={1090} size={0.75}/>
}

// This is kept at the two ends of a barn, whose far wall is at `top`, out of any ball's way.
pub view Hay(top: F64) {
  <Bale x={-815} y={top + 62.0} turn={0}/>
  <Bale x={-808} y={top + 150.0} turn={7}/>
  <Bale x={830} y={-top - 90.0} turn={84}/>
}

view Bale(x: Int, y: F64, turn: Int) {
  <g transform="translate({x} {y}) rotate({turn})">
    <rect class="bale" x="-60" y="-36" width="120" height="72" rx="12"/>
    <path class="twine" d="M-24 -36v72M24 -36v72"/>
  </g>
}

view Pond() {
  live outline =
    "M880 1420c-30 -190 130 -290 300 -260s330 60 400 190v260h-560c-90 -30 -128 -110 -140 -190z"

  <path class="pond" d={@outline}/>
  <path class="ripple" d="M1040 1440q45 22 90 0m150 40q45 22 90 0"/>
  <g transform="translate(1190 1330) rotate(-160)">
    <path class="beak" d="M44 -9l24 9l-24 9z"/>
    <path class="wool" d="M-48 0q20 -27 52 -24q28 4 28 24t-28 24q-32 3 -52 -24z"/>
    <circle class="wool" cx="34" r="15"/>
  </g>
}

view Sheep(x: Int, y: Int, turn: Int) {
  <g transform="translate({x} {y}) rotate({turn})">
    <ellipse class="shade" cx="6" cy="12" rx="84" ry="56"/>
    <ellipse class="muzzle" cx="72" rx="11" ry="40"/>
    <ellipse class="muzzle" cx="86" rx="32" ry="21"/>
    <ellipse class="wool fleece" rx="54" ry="32"/>
  </g>
}

view Tree(x: Int, y: Int, size: F64) {
  <g transform="translate({x} {y}) scale({size})">
    <circle class="shade" cx="30" cy="45" r="255"/>
    <circle class="leaves dark" r="175"/>
    <circle class="leaves" cx="-22" cy="-26" r="118"/>
    <circle class="leaves light" cx="-44" cy="-52" r="48"/>
    <path class="apples" d="M90 60h0M-30 130h0M130 -50h0M20 10h0M-120 50h0M60 160h0"/>
  </g>
}
