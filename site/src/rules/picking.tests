import shading { vec2 }
import ./samples { figure_at, level_camp }

// In row 600, the first mast's shadow is in column 800, and the second's is in column 861.
fn picked(x: F32, y: F32) -> Size? {
  camp = level_camp([figure_at(:lantern_mast, 0, 80), figure_at(:lantern_mast, 4, 80)])
  shadow_at(camp.terrain, camp.honest_casters(), vec2(x, y))
}

expect picked(800, 600) == 0 and picked(861, 600) == 1
expect picked(825, 600) == 0 and picked(836, 600) == 1
expect picked(740, 600) is none and picked(800, 100) is none
