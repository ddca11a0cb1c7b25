// Small things that turn up in several dishes.
import /src/beat { Beat }
import /src/drawing { Drawing, blob, curve, disc, dots, group, line, oval, rod }
import /src/shade { Shade }

// `look` is how far the pupil is to the right.
pub fn eye(x: F64, y: F64, look: F64 = 1) -> Drawing {
  group([disc(0, 0, 2, :pearl).flat(), line("0,0 0,1").at(look, 0)]).at(x, y)
}

// Steam, or a smell.
pub fn wisp(sway: F64, shade: Shade) -> Drawing {
  bend = 1.8 + 0.8 * sway
  curve("0,0 {bend},-3 {-bend},-8 0,-11", shade)
}

pub fn fly(beat: Beat) -> Drawing {
  wing =
    dots(if beat.step % 2 == 0 { "1,-2 1,-3 2,-3 2,-4" } else { "1,-2 2,-2 3,-2 3,-3" }, :pearl)
  group([wing.with_mirror_image(), oval(0, 0, 1.4, 1, :ink).flat(), dots("-2,2 0,2 2,2")])
}

pub fn pea() -> Drawing {
  group([disc(0, 0, 2.6, :pewter), dots("-1,-1 0,-1", :pearl)])
}

// It faces right, and has no eye, since it may be alive or cooked.
pub fn duck(shade: Shade, gape: F64) -> Drawing {
  group([
    oval(5, 1, 5, 1, :silver).turned(gape).at(12, -24),
    oval(5, 0, 5, 1.4, :silver).turned(-gape).at(12, -25),
    blob("-16,-17 -8,-13 4,-15 13,-11 12,-2 0,1 -11,-3", shade),
    group([rod("7,-14 8,-22", 6, shade), disc(8, -25, 5.4, shade)]).joined(),
    blob("-9,-10 0,-11 5,-8 1,-4 -5,-5", shade),
  ])
}
