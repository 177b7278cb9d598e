// How partners give way to the trial of a peer that has answered at a better rate.

part of reciprocal

// If the trial's peer needs more than the room that the partners have left, withdraws the offers of
// the worst until it fits, and returns what it needs. Returns none if nobody gives way.
fn Slots.make_way(
  edit self,
  peer: Id,
  edit partners: List<Offer<Id>>,
  room: Positive,
) -> Positive? {
  proved require @records.has(peer) and @holds(partners) and @is_ranked(partners)
  proved require every offer in partners { not offer.is_trial and @is_fair_price(offer) }

  claim @settings == old @settings and @trial == old @trial
  claim @is_trial_a_step_up == old @is_trial_a_step_up
  claim @has_same_history(old self) and @counts_trial(none, old self)
  claim partners.is_prefix_of(old partners) and @holds(partners)
  claim partners.sum(offer => offer.amount) <= (old partners).sum(offer => offer.amount)
  claim result == (old self).need_to_make_way((old @records)[peer], old partners, room)
  claim if result is some(need) {
    need + partners.sum(offer => offer.amount) <= room + (old partners).sum(offer => offer.amount)
  } else {
    partners == old partners
  }

  // A peer only loses its offer, or any of its rivals, if it's outbid and no partner that's left is
  // worse than it.
  claim every other, was in old @records {
    is_untouched = @record(other)?.offer == was.offer
      and (old self).spent_on_rivals(was, partners) == (old self).spent_on_rivals(was, old partners)
    is_outbid = result is not none
      and (old @records)[peer].last_answer is some(answer)
      and was.is_outbid_by(answer)
      and (old self).spent_on_rivals(was, partners) == partners.sum(offer => offer.amount)
    is_untouched or is_outbid
  }

  record = @records[peer]
  answer = try record.last_answer
  need = min(answer.price, record.asking_level())
  if not record.is_in_full_turn() or need <= room { return none }

  // The partners are ranked, so the worst are at the end.
  var kept = partners.size, shortfall = need - room
  while shortfall > 0 {
    invariant 0 <= kept <= partners.size
    invariant shortfall == need - room - partners[kept..].sum(offer => offer.amount)
    invariant every offer in partners[kept..] { @is_below(offer, answer) }

    if kept == 0 or not @records[partners[kept - 1].peer].is_outbid_by(answer) {
      proof only_the_worst_are_below(self, partners, kept, answer)
      return none
    }

    kept -= 1
    shortfall -= partners[kept].amount
  }

  proof the_worst_are_below(self, partners, kept, answer)
  prove every _, other in @records {
    (@spent_on_rivals(other, partners[..kept]) == @spent_on_rivals(other, partners))
      or (other.is_outbid_by(answer)
        and @spent_on_rivals(other, partners[..kept])
          == partners[..kept].sum(offer => offer.amount))
  } by {
    rivals_are_kept(self, partners, kept, answer, other)
  }

  prove every offer in partners[kept..] {
    @records[offer.peer].is_outbid_by(answer)
      and @spent_on_rivals(@records[offer.peer], partners[..kept])
        == partners[..kept].sum(each => each.amount)
  } by {
    rivals_are_kept(self, partners, kept, answer, @records[offer.peer])
  }

  withdrawn = partners.split_off(kept)
  for at, offer in withdrawn {
    invariant @has_same_history(old self) and @counts_trial(none, old self)
    invariant every other, now in @records {
      is_withdrawn = withdrawn[..at].any(each => each.peer == other)
      now.offer == if is_withdrawn { 0 } else { (old @records)[other].offer }
    }

    @records[offer.peer].offer = 0
  }

  need
}
