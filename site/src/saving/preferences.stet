// Choices that hold for every letter, and in every tab.
import ./store

pub live name = store.name
pub live shows_numbers = store.shows_numbers
pub live plays_sound = store.plays_sound

pub fn keep_name(name: Str) { store.write_name(name) }

pub fn toggle_numbers() { store.write_numbers(not @shows_numbers) }

pub fn toggle_sound() { store.write_sound(not @plays_sound) }
