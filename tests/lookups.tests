// Finds the records that a room refers to by name.

import /src/room { Recipe, Room }

pub fn recipe_position(room: Room, name: Str) -> Int {
  room.recipes.find_where(recipe => recipe.name == name) else panic("there's no recipe {name}")
}

pub fn recipe_named(room: Room, name: Str) -> read Recipe {
  room.recipes[recipe_position(room, name)]
}

pub fn recipe_of(room: Room, tray: Int) -> read Recipe {
  recipe_named(room, room.trays[tray].recipe)
}

pub fn minutes_of(room: Room, program: Str) -> Int {
  room.programs.first_where(each => each.name == program)?.minutes
    else panic("there's no program {program}")
}
