import test_tabs
import ../pixels { colors_at, image_of, ring_round }
import ../player { open_pool, set_aim }

with test_tabs

test "the hint's ring is round the insect's image, and follows it as you swim" {
  set_time_limit(120s)
  fly = at(-300.0, 400.0)
  tab = open_pool("The Low Bough")
  tab.click("Hint")
  for position in [12, 40] {
    set_aim(tab, position, 0, 60)
    image = image_of(fly, position)
    expect colors_at(tab, ring_round(image)).all(color => color == pixels.gold)
    expect colors_at(tab, ring_round(fly)).all(color => color != pixels.gold)
  }
}
