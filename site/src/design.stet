// How each issue is printed. Vowels get a brighter ink of their own, so that they're easy to find.
import icons
import ./issues { Issue }

// The hues are angles on the OKLCH color wheel.
pub data Design { emblem: icons.Drawing, hue: Int, vowel_hue: Int }

pub table of(issue: Issue) -> Design {
  :orchard  => Design { emblem: icons.apple, hue: 145, vowel_hue: 28 }
  :birds    => Design { emblem: icons.bird, hue: 235, vowel_hue: 45 }
  :sea      => Design { emblem: icons.fish, hue: 220, vowel_hue: 25 }
  :sky      => Design { emblem: icons.moon_star, hue: 280, vowel_hue: 70 }
  :kitchen  => Design { emblem: icons.cooking_pot, hue: 255, vowel_hue: 35 }
  :music    => Design { emblem: icons.music, hue: 340, vowel_hue: 65 }
  :weather  => Design { emblem: icons.cloud_sun_rain, hue: 245, vowel_hue: 65 }
  :farm     => Design { emblem: icons.tractor, hue: 135, vowel_hue: 45 }
  :garden   => Design { emblem: icons.flower, hue: 155, vowel_hue: 355 }
  :railway  => Design { emblem: icons.train_front, hue: 165, vowel_hue: 28 }
  :sail     => Design { emblem: icons.sailboat, hue: 258, vowel_hue: 25 }
  :safari   => Design { emblem: icons.paw_print, hue: 115, vowel_hue: 50 }
  :bakery   => Design { emblem: icons.croissant, hue: 50, vowel_hue: 5 }
  :castle   => Design { emblem: icons.castle, hue: 300, vowel_hue: 28 }
  :wardrobe => Design { emblem: icons.shirt, hue: 320, vowel_hue: 200 }
  :paint    => Design { emblem: icons.palette, hue: 268, vowel_hue: 355 }
  :tools    => Design { emblem: icons.hammer, hue: 240, vowel_hue: 50 }
  :woods    => Design { emblem: icons.trees, hue: 150, vowel_hue: 55 }
  :winter   => Design { emblem: icons.snowflake, hue: 250, vowel_hue: 205 }
  :post     => Design { emblem: icons.mail, hue: 262, vowel_hue: 27 }
  :sport    => Design { emblem: icons.trophy, hue: 170, vowel_hue: 45 }
  :bugs     => Design { emblem: icons.bug, hue: 128, vowel_hue: 30 }
  :camp     => Design { emblem: icons.tent, hue: 160, vowel_hue: 48 }
  :beach    => Design { emblem: icons.umbrella, hue: 215, vowel_hue: 45 }
}
