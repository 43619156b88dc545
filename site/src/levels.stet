// A quality's levels are drawn as a row of tiles, wherever they're read, chosen or compared.

pub view LevelText(number: Int, name: Str, description: Str) {
  <span class="level-name"><b>"{number}"</b>" {name}"</span>
  <span class="level-description">{description}</span>
}
