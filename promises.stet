// What the commands promise, in the terms that the claims on `Reader.run` use.
part of reader

// Each of these compares a reader with what it was before a command.
spec fn Reader.jumped_ahead(self, before: Reader, target: Target, answer: Response) -> Bool {
  start = before.item_place() + 1
  if answer.obstacle is not none {
    return none_starts_in(@page, target, start, @page.elements.size)
  }

  start <= @item_place()
    and starts_at(@page, target, @item_place())
    and none_starts_in(@page, target, start, @item_place())
}

spec fn Reader.jumped_back(self, before: Reader, target: Target, answer: Response) -> Bool {
  end = before.item_place()
  if answer.obstacle is not none { return none_starts_in(@page, target, 0, end) }
  @item_place() < end
    and starts_at(@page, target, @item_place())
    and none_starts_in(@page, target, @item_place() + 1, end)
}

spec fn Reader.went_to(self, id: Id, answer: Response) -> Bool {
  at = @page.place_of(id) else return answer.obstacle is not none
  if answer.obstacle is none { return @page.is_read_by(at, @item_place()) }
  every item in 0..@page.elements.size { not @page.is_read_by(at, item) }
}
