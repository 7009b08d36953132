// A world, as a row of colored initials.
import ../rules/cast { name_of }
import ../rules/island { Population, World, eye_color }

pub view EyeRow(population: Population, world: World) {
  <span class="eye-row" aria-hidden="true">
    for who in 0..population {
      <span class="initial eyes-{eye_color(world, who).name}">{name_of(who).first_bytes(1)}</span>
    }
  </span>
}
