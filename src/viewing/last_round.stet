// After a viewer's last press, their page goes once around its subpages and stops. Otherwise a
// report could go on forever.
part of viewing

fn Session.begin_last_round(edit self) {
  @last_round = []
  @add_screen_to_last_round()
}

// Another page or edition begins a new round. This does nothing while there are presses to come.
fn Session.add_screen_to_last_round(edit self) {
  edit seen = @last_round else return
  stamp = @set.screen()?.stamp else return
  seen.retain(earlier => earlier.page == stamp.page and earlier.edition == stamp.edition)
  seen.push_unique(stamp)
}

// With no presses to come, only the dialed page and the one that's showing can reach the screen.
// The others aren't listened for, since they might turn forever.
fn Session.can_reach_screen(self, page: PageNumber) -> Bool {
  @last_round is none or page == @set.dialed or @is_showing(page)
}

fn Session.has_stopped_turning(self, stamp: Stamp) -> Bool {
  @last_round is some(seen) and seen.size == stamp.subpages
}
