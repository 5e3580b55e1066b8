// Gives each item a picture and a color from its name, so that it looks the same everywhere.
import icons { Drawing, Icon }
import ../rules/name { Name }

table Picture | words: Str                      | hue: Int            | drawing: Drawing {
  coins       | "gold coin silver money credit" | 85                  | icons.coins
  ruby        | "ruby garnet"                   | 20                  | icons.gem
  gem         | "gem diamond sapphire opal crystal shard jewel" | 235 | icons.gem
  emerald     | "emerald jade"                  | 155                 | icons.gem
  potion      | "potion elixir flask tonic"     | 345                 | icons.flask_round
  sword       | "sword blade dagger knight"     | 255                 | icons.sword
  axe         | "axe hatchet"                   | 40                  | icons.axe
  bow         | "bow arrow archer"              | 180                 | icons.bow_arrow
  shield      | "shield armor guard"            | 125                 | icons.shield
  scroll      | "scroll map recipe spell"       | 300                 | icons.scroll_text
  wand        | "wand staff witch wizard"       | 280                 | icons.wand_sparkles
  feather     | "feather quill"                 | 50                  | icons.feather
  egg         | "egg"                           | 175                 | icons.egg
  crown       | "crown queen king"              | 315                 | icons.crown
  brass_key   | "key"                           | 80                  | icons.key_round
  bone        | "bone"                          | 260                 | icons.bone
  apple       | "apple fruit food"              | 25                  | icons.apple
  herb        | "herb leaf seed"                | 145                 | icons.leaf
  bolt        | "bolt storm lightning"          | 45                  | icons.zap
  star        | "star sun"                      | 95                  | icons.star
  rat         | "rat mouse"                     | 10                  | icons.rat
}

// The last word that's known decides, since a "gold key" is a key.
fn picture_for(name: Name) -> Picture? {
  name.key().words().list().filter_map(word => picture_of_word(word)).last()
}

fn picture_of_word(word: Str) -> Picture? {
  singular = word.strip_suffix("s") else word
  Picture.all.first_where(picture => picture.words.words().any(known => known == singular))
}

pub view ItemIcon(name: Name) {
  live picture = picture_for(name)
  live hue = @picture?.hue else (name.key().bytes.sum(byte => Int(byte)) * 47 % 360)

  <span class="item-icon" style.--hue={@hue}>
    <Icon name={@picture?.drawing else icons.sparkles}/>
  </span>
}
