# reciprocal

This is a Stet package that chooses which peers to serve from what they give back. It's for file
swarms, backup exchanges and computing pools, where your capacity is limited and some peers never
return the favor.

You work in *rounds*. In each one, you tell the package your capacity, and it returns *offers*,
which say how much to give to whom. You then report what you gave and what you received. From that
it estimates each peer's *return*, which is what it gives back in a round, and its *asking level*,
which is the least offer that it will reciprocate.

Most of your capacity goes to *partners*, which are the peers with the best return per unit asked.
A *saved share* of it is held back for a *trial*, in which one other peer is served for a few
rounds, so that everyone gets a chance in turn. The package does no input or output, and has no
clock, so you decide how long a round is.

## Using it

Make a project, or use one that you have, and add the package to it:

```sh
stet new app tool empty
cd app
stet add PATH_TO_THIS_FOLDER peers/reciprocal
```

`stet add` warns that the package has "unproved guards that could panic". That's expected. A guard
is a check at run time, such as for overflow. They're proved in this folder, and your project
doesn't repeat those proofs. The panics that remain are under "What's checked at run time".

Put this in src/main.stet:

```stet
import peers/reciprocal { Settings, Slots }

// Stands in for your network. Ann gives back 40 for any 6, and Bo never gives anything.
fn exchange(peer: Str, amount: Int) -> Int { if peer == "ann" and amount >= 6 { 40 } else { 0 } }

fn main() {
  var slots = Slots<Text>.new(Settings { first_offer: 10 })
  slots.join("ann")
  slots.join("bo")

  for _ in 0..30 {
    for offer in slots.next_round(capacity: 50) {
      received = exchange(offer.peer, offer.amount)
      slots.report(offer.peer, given: offer.amount, received)
    }
  }

  for offer in slots.next_round(capacity: 50) {
    Console.print("{offer.peer} gets {offer.amount}{if offer.is_trial { " on trial" } else { "" }}")
  }
}
```

`stet run` then prints the lines below. Ann has become a partner, and her offer has come down from
10 to the 6 that she asks. Bo gets only trials.

```
ann gets 6
bo gets 10 on trial
```

demo/main.stet is a longer example, which prints how the offers to six peers settle. Run it from
this folder with `stet run demo/main.stet`. Read "Limits" before you choose your own settings.

| Call | What it does |
|-|-|
| `Slots<Id>.new(settings)` | It starts with no peers. `Id` is any type that can be a Map's key. |
| `join(peer)`, `leave(peer)` | They say that a peer has connected or gone. Its record is kept for good. |
| `next_round(capacity)` | It ends the round, learns from it, and returns the next one's offers. Each has a `peer`, an `amount`, `is_trial` and a `top_up`, which the amount includes (see "Weighing returns"). Capacity may differ from round to round. |
| `report(peer, given, received)` | It adds to this round's amounts. Report a *gift* too, which is what a peer gives when it has no offer, since that can make it a partner. It fails if the peer never joined, or a total overflows an Int. |
| `suspend(peer, rounds)` | It has the peer sit out that many rounds after this one (see "Suspending a peer"). |
| `record(peer)` | It returns the peer's `asking_level()`, `target()`, `expected_return()`, `rounds_waited`, `rounds_to_sit_out` and `last_answer`, whose `price` is the last price and whose `worth` per unit of that is the last rate (see "How it chooses"). |
| `is_connected(peer)`, `trial` | They say who is here, and who is owed more rounds of trial. |

Amounts are whole numbers, and passing a negative one panics. What you give and what you get may be
in different units. While you can't give anything, pass a capacity of 0, since an offer that you
don't deliver still counts against a peer that gives nothing. Records are only in memory. They're
never dropped, and can't be saved.

## How it chooses

Only *available* peers are served: those that are connected, and aren't sitting out a suspension.

1. **Return.** A peer's return is the mean of its latest rounds with you. A round in which it wasn't
   offered its whole asking level can raise that, but never lowers it.
   A peer *answers* an offer by giving something in that round. Its *last price* is the latest offer
   that it answered. Its *last rate* is what it gave then, or its return just afterward if that's
   more, per unit of that offer.
2. **Asking level.** A peer that keeps answering is *steady*, and its offer is cut. One that's
   *silent*, giving nothing, for `stop_rounds` in a row has *stopped*. A stop just after a cut
   undoes the cut, which isn't tried again for a while. Any other stop brings a raise, or doubles
   the level if the peer has no return. A silent round only *counts* toward a stop if the peer was
   offered its whole asking level, and was given more than half of it. While its latest cut can be
   undone, the offer is enough, however little was given.
3. **Partners.** Peers with a return are ranked by return per unit asked, and each that fits gets
   its asking level, and any top-up (see below). A share of capacity is held back for the trial.
4. **Trial.** Of the other available peers, the one that has waited longest gets a term of
   `trial_rounds`, even if it has never given. It's offered its asking level, up to the saved share.
   Two kinds of trial may also use what the partners left:
   - A *full turn* is the peer's 1st, 2nd, 4th, 8th… trial since it last answered, or the rest of a
     trial in which it answers.
   - A *step up* is the whole of a trial whose first offer, with what the partners left, is larger
     than any that the peer has had after the round when it last gave.
5. **Giving way.** In a full turn, a peer that has answered before *needs* its last price or its
   asking level, whichever is less. If the partners left less, those whose return per unit is below
   its last rate give way, worst first, until there's enough, and it's offered just what it needs.
   If all of them together wouldn't free enough, none does. A partner that gives way doesn't have
   its return lowered for it, and can't have that round's trial.
6. **The rest.** What the trial doesn't need goes to more partners. What nobody needs isn't offered.

## Weighing returns

By default any return at all counts, so a peer that gives back what it gets is cut to `min_offer`,
and so is one that gives a trickle for any offer. **Turn on `weigh_returns` if peers give more for
more,** as in a backup exchange, **or if they answer a low offer with a trickle.** Four peers that
match up to 150 then bring about 580 a round, and not 4. Leave it off if each peer gives a fixed
amount or nothing, since it finds no more from those, and has limits of its own. With it on:

- **Tokens.** What a peer gives for an offer is a *token* if, per unit of that offer, it's less than
  a quarter of the peer's return per unit asked. Every rule treats a token as nothing.
- **Targets.** Each peer has a *target*, which is never below its asking level. Partners are still
  ranked, and must fit, by asking level. Each in turn is offered its target, or all that's left for
  partners. The part above the asking level is a *top-up*. A trial never has one, and a partner that
  gives way frees its whole offer. In a round that has no trial, a partner that's short of its
  target is offered its target, or its offer plus all the capacity that's left if that's less.
- **Topped-up rounds.** The return learns what the peer gave, times its asking level, divided by the
  offer. The last price and last rate use the real offer and amount.
- **Reviews.** A steady peer gets a *review* in place of each cut. It *follows* if the larger of
  this offer and its previous review's brought more, by at least half as large a share. So 20% more
  offered needs 10% more back. If it follows, the target goes back to the previous offer if that was
  larger, and is otherwise this offer plus `raise_percent`. If not, it's this offer less
  `lower_percent`, or a raise if this offer was `min_offer`. A target below the asking level cuts
  the level to it. A peer doesn't follow at its first review, or if the two offers are the same.
- **Starting over.** A stop, or an answer to a trial offer below the asking level, sets the target
  to the new level, and forgets the previous review.

## Suspending a peer

To stop serving a peer for a while, say because it sent corrupt blocks or its disk is full, call
`suspend(peer, rounds)`. It sits out that many rounds, and is then treated like any other.

- In a round that it sits out, it gets no offer, and the others are served as if it were away. It
  still counts as connected if it is, and `leave` and `join` don't shorten the suspension.
- An offer that it has in the round under way stands, and that round's reports count as usual.
- Every new round uses up one of its rounds, even if there's no capacity or the peer is away. A peer
  that's away can be suspended. Its record's `rounds_to_sit_out` says how many are left, not
  counting the one under way.
- Its wait keeps growing, and its gifts still count. The call changes none of its estimates.
- A second call replaces what's left, so 0 lifts a suspension. Any number up to the largest Int is
  allowed, and a negative one panics.

A call that fails changes nothing. It fails with `:unknown_peer` if the peer has never joined. **It
fails with `:on_trial` if `rounds` isn't 0 and the peer is owed more rounds of trial,** since a
trial lasts its full term unless its peer leaves. Either call again in the trial's last round, when
`trial` is none, or end the trial by calling `leave`, then `suspend`, and then `join`.

## Settings

| Setting | Default | Meaning |
|-|-|-|
| `first_offer` | none | This is a stranger's asking level. Use your best guess at a typical one. |
| `min_offer` | 1 | No asking level goes below this. If peers give in proportion to what they get, raise it or turn on `weigh_returns`. |
| `trial_percent` | 20 | This share of the capacity, rounded up, is saved for the trial. |
| `trial_rounds` | 3 | A trial lasts this many rounds. Keep it above the number of rounds that peers take to react. |
| `steady_rounds`, `lower_percent` | 3, 10 | This many rounds of return lead to a cut of this size. Keep `steady_rounds` above the number of rounds that peers take to react. |
| `stop_rounds`, `raise_percent` | 2, 20 | This many silent rounds in a row lead to a raise of this size. Keep `stop_rounds` above the number of rounds that peers take to react, and above a good peer's longest usual run of silent rounds. |
| `retest_rounds` | 40 | This many rounds of return come between a refused cut and the next. |
| `memory_rounds` | 8 | A return is averaged over this many rounds. A partner that's silent for this many whole offers is dropped. Keep it above `stop_rounds`. |
| `weigh_returns` | false | If it's on, tokens count as nothing, and peers that give more for more are topped up. |

## Limits

- While partners fill the capacity, a peer that asks for more than the saved share isn't found if it
  has never answered an offer, and isn't won back if it now asks for more than its last price. **Set
  `trial_percent` so that the share covers the most that a good peer asks.**
- A peer that turns down an offer as too low can have a cut undone, but **is only raised if you
  report that offer as given.** If you report 0 for a stranger that won't take `first_offer`, it's
  never offered more.
- A peer that pays in batches, or loses returns, looks just like one that wants more, and is raised
  until it no longer fits. **Keep `stop_rounds` above a good peer's longest usual run of silent
  rounds.** Beside four *free riders*, which never give, one that earns you 1,000 a round and pays
  every third round brings about 200 with the defaults, and 976 with `stop_rounds` 3. Don't go much
  higher than you need, since each refused cut costs that many rounds of return.
- With `memory_rounds` no more than `stop_rounds`, a routine cut drops even your best partner, which
  then has to wait for a trial. Such settings are allowed, but **keep `memory_rounds` above
  `stop_rounds`,** and check it whenever you raise that. Beside 50 free riders, a peer that gives
  1,000 brings about 210 a round with `memory_rounds` 2, and 952 with 3. If returns get lost, keep
  it well above, say at 20, since lost rounds add to those of a refused cut.
- If peers react late, **keep `stop_rounds`, `steady_rounds` and `trial_rounds` all above their
  lag,** with or without `weigh_returns`. Beside four free riders, a peer that gives 1,000 and is
  one round late brings 286 a round with `steady_rounds` 1, and 930 with 2. At a tighter capacity,
  and after an outage, it brings 200 with `trial_rounds` 1, and 932 with 2.
- A peer that reacts a round late seems to answer a cut that it then refuses. If it stops just then,
  its last price is less than it asks.
- A peer that gives a little now and then can collect idle capacity, and **`weigh_returns` doesn't
  prevent that.** With most of a capacity of 1,000 to spare, one that gives 1 in every fifth round
  is offered about 250 a round, with the setting on or off.
- Peers that all run this package cut each other to `min_offer` **unless they turn on
  `weigh_returns`.** Five with a capacity of 1,000 each end up receiving 4 a round. Even with it on,
  one of them may get little: four of those five receive over 850, and the other under 30.
- A round looks at every identity that has ever joined. It took about 0.1 ms with a thousand peers,
  and 0.2 to 0.5 s and about 350 MB with a million.

These limits apply only with `weigh_returns`:
- A top-up is served before any partner that's ranked lower, however little the extra brings. A peer
  that keeps following can leave a trial only the saved share, so the first limit above applies more
  often.
- A trickle is only a token beside a better return. A peer that gives 1 for less than 100, and 500
  for more, isn't found unless it's offered 100, so keep `first_offer` high enough.
- Even so, **one small first trial can lose such a peer for good, however high `first_offer` is.**
  Its trickle counts as an answer, which lowers its asking level to that offer. The peer above
  brings at least 470 a round at a capacity of 1,000, but just 1 if the first round alone has a
  capacity of 50.
- Real answers are tokens for a while after a peer's rate falls below a quarter, or a large gift
  inflates its return. That raises its asking level, and if the level passes the capacity, the peer
  can be lost for good. Tokens are measured against the offer, so deliver offers in full.
- A review compares two single rounds. Keep `steady_rounds` above the number of rounds that peers
  take to react, and use units small enough that one raise or cut changes what a peer gives.
- The offer to a peer that follows never settles, but keeps moving up and down around its limit.

## What's proved

These hold for any settings and amounts. "Return", "asking level" and "last rate" mean the package's
estimates, which can be far from what a peer really gives or wants. With `weigh_returns`, a peer
that gives a token has given nothing. The *first partners* are those that are chosen before the
trial, in step 3 of "How it chooses". The proofs are checked for `Text` identities, and are about
calls that return.

**Offers**
- A round's offers are whole units that add up to no more than its capacity, top-ups included. They
  go to available peers, one each at most. A partner is offered exactly its asking level plus its
  top-up, and no more than its target. Without `weigh_returns` there are no top-ups.
- The first partners are chosen within the capacity less the saved share. An available peer that has
  a return, and isn't already on trial, is passed over only if it doesn't fit there beside the
  partners that give back at least as much per unit.
- Of the first partners, only the lowest ranked can be short of its target, and then it has all that
  was left for them. A partner that's chosen later is short only if no capacity is left.
- In a round with no trial, the offers go to the first partners, in the same order. One that's short
  is then topped up from the saved share, so no capacity is idle while a partner is short of its
  target.
- No top-up takes an offer more than one raise above an offer that its peer has answered.
- A partner gives way only to a peer in a full turn that needs more than the first partners left,
  and whose last rate is above the partner's return per unit. Earlier gifts can lift a last rate far
  above what the peer gave for any offer.
- A partner that gives way still gets an offer if its asking level fits beside the trial and the
  partners that give back at least as much per unit.
- An available peer with a return that's left out doesn't fit in what's left idle.
- A peer that has never given anything is only offered the one trial slot. So is one that has let
  `memory_rounds` offers of its whole asking level go by since it last gave.

**Trials**
- A peer on trial that doesn't leave gets an offer in each round that has any capacity, until it has
  had its full term.
- A round with any capacity has a trial if any available peer is left out. A new trial goes to the
  available peer that has waited longest, apart from the first partners. A wait counts from the
  peer's last offer, or else from when it first joined.
- A trial has no top-up, and gets at least its peer's asking level or the saved share, whichever is
  less.
- A trial is offered its peer's asking level, up to the saved share. In a full turn or a step up,
  the limit is all that the first partners left.
- The exception is a full turn in which they left less than the peer needs, and those below its last
  rate could free enough. It's then offered exactly what it needs.

**Suspensions**
- A peer that's suspended for some rounds gets no offer in that many new rounds, whatever their
  capacity and however often it reconnects. After those it's available whenever it's connected. Only
  suspending it again changes that, and a peer that has never been suspended never sits out.
- `suspend` sets the peer's `rounds_to_sit_out`, and changes nothing else. It fails just when
  "Suspending a peer" says, and then changes nothing.

**Learning**
- A stranger starts at `first_offer` with no return, and no asking level goes below `min_offer`.
- A return never falls after a round in which the peer was offered less than its asking level, or
  nothing. Such a round only counts if the peer gave more than its return.
- Otherwise a return is the mean, rounded up, of the latest `memory_rounds` rounds that count, each
  scaled for any top-up. It starts again when the peer gives after it has fallen to zero.
- A last price and a last rate are set as "How it chooses" says when a peer answers an offer, and
  nothing else changes them.
- Each cut, raise, doubling and undoing of a cut comes in the round, and by the amount, that the
  settings, "How it chooses" and NOTES.md say. Nothing else changes an asking level. It never rises
  after a round in which the peer gave something, and never falls after one in which it didn't.
- Tokens, reviews and starting over are exactly as "Weighing returns" says. Only a review sets a
  target above its asking level. A token never lowers that level, or sets a last price or last rate.
- Without `weigh_returns`, while a partner gives something for each offer, it's never offered more
  than it has now. Unless it's at `min_offer`, it's offered less after at most `steady_rounds` or
  `retest_rounds` answers, whichever is more.
- Top-ups aside, while a partner gives nothing, its offers as a partner never fall. After
  `stop_rounds` silent rounds in which it was offered its whole asking level, and given more than
  half of it, they rise, unless they were the largest Int. After the raise the peer may be outbid or
  no longer fit, and then it gets nothing, or a trial that can be smaller.
- If a peer gives nothing after a cut, the cut is undone once it has had `stop_rounds` offers of its
  whole asking level, however little it was given.
- While a peer is given no more than half of its asking level in each round, that level never passes
  where it started, or where it was before a cut that could still be undone.

**Records**
- No record is ever removed. Leaving and joining change nothing in it but whether the peer is
  connected, and being away when a round ends doesn't change what's learned from it.
- A report adds exactly its amounts to one peer's round, and one that's refused changes nothing.
- No amount from zero to the largest Int makes a call panic.

## What's checked at run time

- A negative amount, capacity or number of rounds, or a setting that's out of range, panics.
- The counts of a peer's rounds and trials would panic at 2^56.

## What's only tested

Tests check these, and no proof does.

- A plain model in tests/ checks how ties are broken, the order of a round's offers, and which
  partners get what a trial doesn't need. It shares no code with the package, and has to give the
  same offers, estimates, targets, waits and rounds to sit out after every call, for generated calls
  and settings.
- A program that uses the package can be released. test/release.sh does that from a separate
  project, for the example above and for nine types of identity.
- The others get exactly the offers that they would if a suspended peer were away.
- The search finds good terms. The proofs show that the estimates follow the rules, and not that
  they come near the truth. Against simulated peers, with and without a round's lag, the offers
  settle within about one cut of the true asking level, and at least 90% of the possible return
  comes in. Other tests cover lost returns, declined offers, outages, spells of low capacity and
  asking levels that move. Generated ones win back the best partner from a poorer crowd, and find a
  stranger when capacity opens up, with peers that answer in the same round. Most use the default
  settings, and in each a good peer can be tried at what it asks.
- The advice on `stop_rounds` and `memory_rounds` works for peers that pay at once or every 2 to 20
  rounds, or lose 40% or 60% of their returns. The advice on `steady_rounds` and `trial_rounds`
  works for a peer that's one round late. The returns and offers that "Limits" quotes come from
  simulated peers too.
- Weighing returns pays. Simulated peers that match what they get, up to a limit, give at least 90%
  of it and get at most 25% more than it. One that gives a trickle below its price still brings over
  90% of its full return if its first trial covers that price, and one that gives a fixed amount
  isn't overpaid.

## Working on the package

Check a change with `stet prove --thorough`, and then `stet test --thorough --scripts`. NOTES.md has
the rules that must always hold, and some finer ones.

- reciprocal.stet has the calls and their claims. Its parts are serving.stet and giving_way.stet,
  which have the steps of a round, definitions.stet, which has all of their spec functions, and
  proofs/rounds.stet, which has their lemmas.
- record.stet learns about one peer, with the help of returns.stet, asking.stet and review.stet.
  fill.stet spends a budget on the best bids. Each of these keeps its spec functions at its end.
- proved.stet has the laws that span several calls.
