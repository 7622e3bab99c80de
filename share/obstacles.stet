// Why the author of a waiting response can't be given the item just now.

pub type Obstacle = disabled | no_post | now_a_dealer | out_of_reach

pub fn Obstacle.about(self, name: Str) -> Text {
  match self {
    :disabled => "{name}'s account is disabled"
    :no_post => "{name} has no post"
    :now_a_dealer => "{name} is now a dealer"
    :out_of_reach => "{name} has moved where this listing hasn't reached"
  }
}
