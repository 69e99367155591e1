// An outfit is a cut, with a coloring and a name that make no difference to how it moves.
import ./cut { Cut, Fitted }
import ./given_name { GivenName, no_name }
import ./measurements { Measurements }

// `accent` is for the waistband, the trim and the print.
pub table Dye | label: Str   | main: u32 | accent: u32 {
  scarlet     | "Scarlet"    | 0xe8323f  | 0xfff1dc
  marigold    | "Marigold"   | 0xf9ab2b  | 0xc92a63
  jade        | "Jade"       | 0x1fb5a3  | 0xfbe3a1
  cornflower  | "Cornflower" | 0x5586ee  | 0xeef3ff
  orchid      | "Orchid"     | 0xb765dd  | 0xffc9dd
  ivory       | "Ivory"      | 0xf7efe0  | 0xd23a47
}

pub table Print | label: Str {
  solid         | "Solid"
  dots          | "Dots"
  spokes        | "Spokes"
  bands         | "Bands"
}

pub data Coloring { dye: Dye, print: Print }

pub data Outfit { cut: Cut, coloring: Coloring, name: GivenName = no_name }

pub fn Outfit.is_named(self) -> Bool { not @name.text.is_empty() }

// An outfit as it's sewn for one dancer. It has no name, so the stage never hears of one.
pub data Skirt { fitted: Fitted, coloring: Coloring }

pub fn Outfit.sewn_for(self, size: Measurements) -> Skirt {
  Skirt { fitted: @cut.fitted_to(size), coloring: @coloring }
}

// Whether two rows of skirts differ at most in their colors, so that they move alike.
pub fn are_sewn_alike(skirts: [Skirt], others: [Skirt]) -> Bool {
  skirts.map(skirt => skirt.fitted) == others.map(skirt => skirt.fitted)
}

pub proof fn naming_leaves_the_skirt_alone(outfit: Outfit, name: GivenName, size: Measurements) {
  claim Outfit { ..outfit, name }.sewn_for(size) == outfit.sewn_for(size)
}
