// The little pictures at the top of each dream. Each has two frames, which take turns.
import ./night { Sleep }

pub const rows = 4
pub type Picture = [Str; rows]

pub fn ship(is_at_peace: Bool, is_offbeat: Bool) -> Picture {
  [
    if is_at_peace { ` * .  |\ * |\  .  *` } else { `      |\   |\      ` },
    `      |_\  |_\     `,
    `   \__|____|____/  `,
    if is_offbeat { `~-~~ ~-~~ ~-~~ ~-~~` } else { `~~ ~-~~ ~-~~ ~-~~ ~` },
  ]
}

pub fn hall(is_at_peace: Bool, is_offbeat: Bool) -> Picture {
  [
    if is_offbeat { `|)))  ♪     ♫  (((|` } else { `|))) ♫     ♪   (((|` },
    `|))      o/     ((|`,
    `|)______/|_______(|`,
    if is_at_peace { `\o/ \o/ \o/ \o/ \o/` } else { ` o   o   o   o   o ` },
  ]
}

pub fn sleeper(sleep: Sleep, is_offbeat: Bool) -> Picture {
  (breath, face): (Str, Str) = match sleep {
    :deep => (if is_offbeat { "Z z Z" } else { "z Z z" }, "( -.- )")
    :light => (if is_offbeat { "z   z" } else { "  z  " }, "( ~.~ )")
    :restless => (if is_offbeat { "  z ?" } else { "  z  " }, "( o.- )")
    :awake => ("!", "( O.O )")
  }

  [breath, face, meter(sleep), ""]
}

pub table meter(sleep: Sleep) -> Str {
  :deep     => "○○○ fast asleep"
  :light    => "●○○ stirring"
  :restless => "●●○ restless"
  :awake    => "●●● awake"
}
