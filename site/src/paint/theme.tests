import fnv
import ../city { City }

fn spelled_out(take theme: Theme) -> Text {
  Theme { sky, haze, masonry, lacquer, has_aurora } = take theme
  "{sky.join(" ")} {haze} {masonry.join(" ")} {lacquer} {has_aurora}"
}

// Even adding a theme would give most of the globes that people have kept another sky.
test "a thousand names have the colors that they always have" {
  chosen = List.filled_by(1000, n => Theme.of(City("Town {n}")))
  expect themes.all(theme => chosen.has(theme))
  expect fnv.hash_32(chosen.map(theme => spelled_out(theme)).join(",")) == 1794553508
}
