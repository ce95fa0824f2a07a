// Tries the rules about recalling on random pages.
import browse { Announcement, Reader }
import random
import ./live_model
import ./model

test "a recall gives just what the updates' responses listed, counting back from the last" (
  seed: u32,
) {
  var rng = random.new(seed)
  first = live_model.marked_page(edit rng)
  var reader = Reader.new(first), announced = List<Announcement>()
  for _ in 0..20 {
    latest_first = announced.reversed().first_items(10)
    for n in 0..=11 {
      response = reader.run(:recall(n))
      expect response.announcements.is_empty() and response.outline == reader.position()?.element
      if latest_first.get(n - 1) is some(announcement) {
        expect response.phrases == announcement.phrases and response.obstacle is none
      } else {
        expect response.speech() == "no announcement" and response.obstacle == :no_announcement
      }
    }

    _ = reader.run(model.random_command(edit rng))
    announced.append(reader.update(live_model.version_of(edit rng, first)).announcements)
  }
}

test "recalling makes no difference to any other response" (seed: u32) {
  var rng = random.new(seed)
  first = live_model.marked_page(edit rng)
  var asker = Reader.new(first), other = Reader.new(first)
  for _ in 0..20 {
    for command in [model.random_command(edit rng), :activate, model.random_command(edit rng)] {
      if rng.below(3) > 0 { expect asker.run(command) == other.run(command) }
      recalled = asker.run(:recall(rng.below(4)))
      expect recalled.position == other.position() and recalled.keys_go_to == other.keys_go_to()
      expect recalled.action is none
    }

    page = live_model.version_of(edit rng, first)
    expect asker.update(page) == other.update(page)
  }
}
