// What the relatives will have seen, by the playhead and by the end.
import ../rules/screen_time { Census, measure }
import ./player
import ./project

pub live census = Census(project.album)

// This counts the beat that's playing, so that a window lights as its slide comes on.
pub live so_far = measure(project.album, player.beat + 1)

pub live on_screen = project.album.people_in(player.slide.photo)

pub live households_so_far =
  Set.of(@so_far.keys().filter_map(person => project.album.family.people.get(person)?.household))
