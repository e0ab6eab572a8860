// The plasticine models, each a pile of lumps from the back to the front.
import browser
import ./clay { Lump, ball, oval, rope, scratch, slab }

pub type Model =
  | tumbler
  | tube
  | paper_roll
  | bottle
  | candle
  | duck
  | tap
  | bath_bomb
  | sponge
  | elastic
  | hand
  | unlit_candle
  | singed_duck
  | dry_paper
  | wet_paper
  | puddle
  | slick
  | squeeze
  | curl
  | bubbles
  | bobbles
  | pin

const blue = "#3fa7e6"
const purple = "#8d4fc4"
const pink = "#e8447f"
const mint = "#37c2a0"
const white = "#fffdf6"
const orange = "#ff7519"
const yellow = "#ffd226"
const steel = "#b4c0c8"
const ink = "#2d2024"

var baked = Map<Model, HTMLCanvasElement>()

pub fn picture_of(model: Model) -> HTMLCanvasElement {
  if @baked.get(model) is some(picture) { return picture }
  picture = clay.bake(lumps_of(model))
  @baked[model] = picture
  picture
}

fn lumps_of(model: Model) -> List<Lump> {
  match model {
    :tumbler => tumbler()
    :tube => tube()
    :paper_roll => paper_roll()
    :bottle => bottle()
    :candle => candle() + [
      slab(orange, "M0 -18 Q-17 -25 3 -47 Q1 -38 8 -31 Q11 -19 0 -18Z"),
      oval(yellow, 0.5, -25.0, 3.5, 5.0),
    ]
    :duck => duck(yellow, "#ffbd14") + [ball(ink, 20.0, -22.0, 3.6)]
    :tap => tap()
    :bath_bomb => bath_bomb()
    :sponge => sponge()
    :elastic => elastic()
    :hand => hand()
    :unlit_candle => candle()
    :singed_duck =>
      duck("#e3a326", "#6b4226") + [ball(white, 18.0, -22.0, 8.0), ball(ink, 19.0, -22.0, 2.6)]
    :dry_paper => paper(white)
    :wet_paper => paper("#b9cfdb")
    :puddle => [oval(blue, 0.0, 0.0, 38.0, 32.0)]
    :slick => [oval(purple, 0.0, 0.0, 38.0, 32.0)]
    :squeeze => [rope(white, 50.0, "M-14 0 H14"), rope(mint, 24.0, "M-14 0 H14")]
    :curl => curl()
    :bubbles => bubbles()
    :bobbles => [ball(yellow, -20.0, 0.0, 22.0), ball(mint, 20.0, 0.0, 22.0)]
    :pin => pin()
  }
}

fn tumbler() -> List<Lump> {
  [
    slab("#dff1f7", "M-29 -34 Q0 -42 29 -34 L23 36 Q0 45 -23 36Z"),
    slab(blue, "M-23 -14 Q-11 -22 0 -15 T23 -16 L18 32 Q0 39 -18 32Z"),
    rope(white, 4.0, "M-14 -4 L-12 20"),
  ]
}

fn tube() -> List<Lump> {
  [
    rope(mint, 11.0, "M0 -27 Q-2 -42 11 -39 T24 -38"),
    rope(white, 3.0, "M0 -28 Q-2 -42 11 -39 T24 -38"),
    slab(steel, "M-8 -30 H8 V-16 H-8Z"),
    slab(white, "M-16 -14 Q0 -26 16 -14 L23 36 H-23Z"),
    slab(mint, "M-18 0 Q0 -8 17 -4 L21 16 Q0 12 -21 22Z"),
    rope(pink, 7.0, "M-22 38 H22"),
  ]
}

fn paper_roll() -> List<Lump> {
  [
    slab("#f1e9da", "M10 -16 Q28 -10 41 -18 L43 32 Q28 41 10 36Z"),
    slab(white, "M-36 -24 H22 V31 Q-7 50 -36 31Z"),
    oval(white, -7.0, -24.0, 29.0, 13.0),
    oval("#a9794f", -7.0, -24.0, 11.0, 5.0),
    scratch("#d8ccb8", 1.5, "M33 -7 v5 m0 6 v5 m0 6 v5 m0 6 v4"),
  ]
}

fn bottle() -> List<Lump> {
  [
    slab("#c99457", "M-9 -42 Q0 -46 9 -42 L7 -26 H-7Z"),
    slab(purple, "M-8 -28 H8 V-16 Q38 -2 27 30 Q22 42 0 42 Q-22 42 -27 30 Q-38 -2 -8 -16Z"),
    rope("#b283dd", 6.0, "M-10 -28 H10"),
    oval(white, 0.0, 15.0, 16.0, 15.0),
    slab(orange, "M0 4 Q14 22 0 24 Q-14 22 0 4Z"),
  ]
}

fn candle() -> List<Lump> {
  [
    oval("#2f8f8a", 0.0, 32.0, 30.0, 11.0),
    rope(ink, 3.0, "M0 -10 L1 -20"),
    slab("#e5484d", "M-15 -9 Q0 -16 15 -9 V30 Q0 38 -15 30Z"),
    slab(
      "#ff9d94",
      "M-16 -10 Q0 -17 16 -10 Q19 12 11 10 Q7 9 7 0 Q0 -3 -4 2 Q-8 8 -11 0 Q-18 1 -16 -10Z",
    ),
  ]
}

fn duck(body: Str, wing: Str) -> List<Lump> {
  [
    slab(body, "M-42 -6 Q-30 6 -12 0 Q38 -12 36 18 Q34 40 -2 40 Q-42 40 -42 -6Z"),
    slab(orange, "M28 -20 Q38 -17 45 -20 Q47 -6 27 -7Z"),
    ball(body, 13.0, -17.0, 20.0),
    slab(wing, "M-24 12 Q-4 8 10 13 Q16 28 -2 30 Q-20 30 -24 12Z"),
  ]
}

fn tap() -> List<Lump> {
  [
    oval("#8c9aa5", -14.0, 34.0, 22.0, 8.0),
    rope(steel, 8.0, "M-14 -8 V-28"),
    rope(steel, 18.0, "M-14 27 V-6 H10 Q26 -6 26 8"),
    rope(steel, 10.0, "M-30 -30 H2"),
    ball(blue, -14.0, -32.0, 8.0),
    slab(blue, "M26 20 Q39 39 26 40 Q13 39 26 20Z"),
  ]
}

fn bath_bomb() -> List<Lump> {
  [
    ball("#f58fbd", 0.0, 8.0, 33.0),
    rope("#ffd9ea", 7.0, "M-31 16 Q4 20 31 -3"),
    ball(mint, -13.0, -7.0, 4.5),
    ball(yellow, 5.0, -13.0, 4.5),
    ball(purple, 1.0, 2.0, 3.5),
    ball(blue, 11.0, 27.0, 4.0),
  ]
}

fn sponge() -> List<Lump> {
  [
    slab("#3d9b63", "M-40 20 H40 Q43 40 30 40 H-30 Q-43 40 -40 20Z"),
    slab("#f7d560", "M-41 25 Q-46 -16 -26 -15 H26 Q46 -16 41 25Z"),
    scratch("#d3a637", 7.0, "M-24 0 h1 M6 12 h1 M24 -2 h1"),
    scratch("#d3a637", 4.0, "M-14 15 h1 M-3 -4 h1 M28 15 h1 M-31 16 h1"),
  ]
}

fn elastic() -> List<Lump> {
  [
    rope(pink, 11.0, "M0 -24 C44 -26 46 36 0 35 C-46 36 -44 -26 0 -24Z"),
    ball(yellow, 12.0, -28.0, 12.0),
    ball(mint, 30.0, -15.0, 12.0),
  ]
}

fn hand() -> List<Lump> {
  glove = "#5fc3d6"
  [
    rope(glove, 13.0, "M-12 2 L-17 -28 M1 0 V-35 M13 2 L18 -29 M20 12 L32 -14 M-12 22 L-32 4"),
    slab(glove, "M-19 -4 Q4 -10 25 2 Q25 22 16 34 H-14 Q-22 18 -19 -4Z"),
    rope(white, 10.0, "M-14 36 H16"),
  ]
}

fn paper(color: Str) -> List<Lump> {
  [
    slab(
      color,
      "M-36 -33 Q-16 -39 0 -34 T35 -35 Q39 -14 34 2 T36 34 Q16 39 0 34 T-35 35 Q-39 14 -34 0 T-36 -33Z",
    ),
    scratch(
      "rgb(70 60 70 / 0.14)",
      2.0,
      "M-24 0 L0 -24 L24 0 L0 24Z M-22 -22 L22 22 M22 -22 L-22 22",
    ),
  ]
}

fn curl() -> List<Lump> {
  [
    rope(orange, 12.0, "M-8 10 C-24 -14 -12 -38 8 -38 C28 -36 26 -12 10 -15"),
    slab(orange, "M-17 -14 Q-34 38 0 42 Q30 40 20 12 Q14 18 8 8 Q-6 2 -8 -16Z"),
    slab(yellow, "M-8 6 Q-18 34 0 35 Q17 32 6 20 Q-4 16 -8 6Z"),
  ]
}

fn bubbles() -> List<Lump> {
  [
    ball("#ffd9ea", -17.0, -16.0, 22.0),
    ball(white, 19.0, -14.0, 19.0),
    ball("#ffe9f3", 15.0, 20.0, 22.0),
    ball(white, -19.0, 18.0, 17.0),
    ball(white, -1.0, 0.0, 14.0),
  ]
}

// Its point is in the middle of the square.
fn pin() -> List<Lump> {
  [
    rope("#4b5563", 3.5, "M0 0 L10 -26"),
    ball(white, 12.0, -31.0, 15.0),
    ball("#e11d2e", 12.0, -31.0, 12.5),
  ]
}
