// The flosses that can be chosen by name, and how to describe any other.
import unicode
import ./palette { Floss }
import ./shades { hex }

// Common DMC stranded cottons, in families. The colors are only close to the real ones.
const dmc: List<(Str, Str, u32)> = [
  ("310", "Black", 0x000000),
  ("3799", "Very Dark Pewter Gray", 0x424242),
  ("317", "Pewter Gray", 0x6c6c6c),
  ("318", "Light Steel Gray", 0xababab),
  ("415", "Pearl Gray", 0xd3d3d6),
  ("B5200", "Snow White", 0xffffff),
  ("ECRU", "Ecru", 0xf0eada),
  ("814", "Dark Garnet", 0x7b001b),
  ("498", "Dark Red", 0xa7132b),
  ("321", "Red", 0xc72b3b),
  ("666", "Bright Red", 0xe31d42),
  ("350", "Medium Coral", 0xe04848),
  ("352", "Light Coral", 0xfd9c97),
  ("754", "Light Peach", 0xf7cbbf),
  ("326", "Very Dark Rose", 0xb33b4b),
  ("335", "Rose", 0xee546e),
  ("3326", "Light Rose", 0xfbadb4),
  ("818", "Baby Pink", 0xffdfd9),
  ("600", "Very Dark Cranberry", 0xcd2f63),
  ("603", "Cranberry", 0xffa4be),
  ("718", "Plum", 0x9c2462),
  ("550", "Very Dark Violet", 0x5c184e),
  ("553", "Violet", 0xa3638b),
  ("209", "Dark Lavender", 0xa37ba7),
  ("211", "Light Lavender", 0xe3cbe3),
  ("333", "Very Dark Blue Violet", 0x5c5478),
  ("340", "Medium Blue Violet", 0xada7c7),
  ("823", "Dark Navy Blue", 0x213063),
  ("797", "Royal Blue", 0x13477d),
  ("798", "Dark Delft Blue", 0x466a8e),
  ("809", "Delft Blue", 0x94a8c6),
  ("800", "Pale Delft Blue", 0xc0ccde),
  ("930", "Dark Antique Blue", 0x455c71),
  ("932", "Light Antique Blue", 0xa2b5c6),
  ("995", "Dark Electric Blue", 0x2696b6),
  ("996", "Medium Electric Blue", 0x30c2ec),
  ("3810", "Dark Turquoise", 0x488e9a),
  ("598", "Light Turquoise", 0x90c3cc),
  ("991", "Dark Aquamarine", 0x477b6e),
  ("964", "Light Sea Green", 0xa9e2d8),
  ("890", "Ultra Dark Pistachio Green", 0x174923),
  ("699", "Green", 0x056517),
  ("701", "Light Green", 0x3f8f29),
  ("704", "Bright Chartreuse", 0x9ecf34),
  ("367", "Dark Pistachio Green", 0x617a52),
  ("368", "Light Pistachio Green", 0xa6c298),
  ("3346", "Hunter Green", 0x406a3a),
  ("3348", "Light Yellow Green", 0xccd9b1),
  ("732", "Olive Green", 0x948c36),
  ("445", "Light Lemon", 0xfffb8b),
  ("307", "Lemon", 0xfded54),
  ("444", "Dark Lemon", 0xffd600),
  ("725", "Medium Light Topaz", 0xffc840),
  ("783", "Medium Topaz", 0xce9124),
  ("676", "Light Old Gold", 0xe5ce97),
  ("741", "Medium Tangerine", 0xffa32b),
  ("947", "Burnt Orange", 0xff7b4d),
  ("900", "Dark Burnt Orange", 0xd15807),
  ("920", "Medium Copper", 0xac5414),
  ("739", "Ultra Very Light Tan", 0xf8e4c8),
  ("437", "Light Tan", 0xe4bb8e),
  ("435", "Very Light Brown", 0xb87748),
  ("433", "Medium Brown", 0x7a451f),
  ("898", "Very Dark Coffee Brown", 0x492a13),
  ("3371", "Black Brown", 0x1e1108),
  ("842", "Very Light Beige Brown", 0xd1baa1),
]

// Returns the flosses whose code or name has every word of the query. If the query describes a
// floss of her own, as "Anchor 46, Crimson, #c8102e" does, it returns just that.
pub fn search(query: Str) -> List<Floss> {
  if described(query) is some(own) { return [own] }
  wanted = query.lower_ascii()
  dmc
    .map(((number, name, color)) => Floss { code: "DMC {number}", name, color: hex(color) })
    .filter(floss => {
      label = "{floss.code} {floss.name}".lower_ascii()
      wanted.words().all(word => label.contains(word))
    })
}

fn described(query: Str) -> Floss? {
  [code, name, color_text] = query.split(',').map(field => unicode.trim(field)) else return none
  color = try shades.parse(color_text)
  if code.is_empty() or name.is_empty() { return none }

  // Codes are spelled one way, so that the palette can tell when it has one already.
  Floss { code: unicode.upper(code.words().list().join(" ")), name, color }
}

test "a floss is found by its number, or by words in any order" {
  expect search("310").map(floss => floss.name) == ["Black"]
  expect search("RED dark").map(floss => floss.code) == ["DMC 498"]
  expect Set.of(search("").map(floss => floss.code)).size == dmc.size
}

test "any other floss can be described" {
  expect search("anchor  46, Crimson , #c8102e")
    == [Floss { code: "ANCHOR 46", name: "Crimson", color: hex(0xc8102e) }]
  expect search(each("46, Crimson, #c8102", ", Crimson, red", "46, red")).is_empty()
}
