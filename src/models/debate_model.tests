// A plain version of one debate, written from README.md and NOTES.md. It uses none of the relay's
// code, so that debate_driver.tests can compare the two.
import random

pub type Role = yes | no

pub fn Role.partner(self) -> Role {
  if self is :yes { :no } else { :yes }
}

pub type Order =
  | point(Text)
  | rebut(Int, Text)
  | say_back(Text)
  | accept(Text)
  | clarify(Text)
  | concede(Int, wording: Int?)
  | reword(Int, Text)
  | pass
  | end
  | approve(Int)
  | decline

pub fn Order.line(self) -> Text {
  match self {
    :point(text) => "POINT {text}"
    :rebut(number, text) => "REBUT {number} {text}"
    :say_back(text) => "SAYBACK {text}"
    :accept(label) => "ACCEPT {label}"
    :clarify(text) => "CLARIFY {text}"
    :concede(number, none) => "CONCEDE {number}"
    :concede(number, some(wording)) => "CONCEDE {number}v{wording}"
    :reword(number, text) => "REWORD {number} {text}"
    :pass => "PASS"
    :end => "END"
    :approve(number) => "APPROVE {number}"
    :decline => "DECLINE"
  }
}

// What one address may still send. `ages` has the time since each text that it had taken.
pub data Quota { texts_per_day: Int, ages: List<Duration> = [] }

pub fn Quota.covers(self, order: Order) -> Bool {
  not order.is_text() or @ages.count(age => age < 24h) < @texts_per_day
}

pub fn Quota.charge(edit self, order: Order) {
  if order.is_text() { @ages.push(0s) }
}

pub fn Quota.wait(edit self, time: Duration) {
  for edit age in @ages { age += time }
}

fn Order.is_text(self) -> Bool {
  self is :point(_) | :rebut(_, _) | :say_back(_) | :clarify(_) | :reword(_, _)
}

data Remark {
  author: Role,
  said: Text,
  parent: Int,
  heard: Text? = none,
  is_conceded: Bool = false,
  rewordings_left: Int = 3,
}

// A point that's waiting to be understood.
data Pending { tries: Int = 0, offer: Text? = none }

pub type Model {
  remarks: List<Remark> = [],
  pending: Pending? = none,
  speaker: Role = :yes,
  passes: Int = 0,
  pub readonly draft: Int = 0,  // This is 0 until the debate is over.
  approvers: Set<Role> = Set(),
  is_declined: Bool = false,

  // Each line of news, and who caused it. "WHO" stands for "You" or "Your partner".
  pub readonly history: List<(Role, Text)> = [],
}

pub fn Model.new() -> Model { Model {} }

pub fn Model.is_published(self) -> Bool { @approvers.size == 2 }

pub fn Model.is_closed(self) -> Bool { @is_declined or @is_published() }

// Returns false if the relay should refuse the order.
pub fn Model.obey(edit self, role: Role, order: Order) -> Bool {
  if not @allows(role, order) { return false }
  for line in @apply(role, order).lines() { @history.push((role, line)) }

  is_late_change = order is :concede(_, _) | :reword(_, _) and @draft > 0
  if order is :end or (order is :pass and @passes == 2) or is_late_change {
    @draft += 1
    @approvers = Set()
  }

  true
}

pub fn Model.allows(self, role: Role, order: Order) -> Bool {
  if @is_closed() { return false }
  is_live = @draft == 0
  may_speak = is_live and role == @speaker and @pending is none
  may_judge = is_live and role == @speaker and @pending?.offer is not none
  match order {
    :point(_) | :pass => may_speak
    :rebut(number, _) => may_speak and @may_answer(role, number)
    :say_back(_) => is_live and role != @speaker and @pending is some(it) and it.offer is none
    :accept(label) => may_judge and label == @label()
    :clarify(_) => may_judge
    :concede(number, wording) => {
      @may_answer(role, number) and (wording else 1) == 4 - @remarks[number - 1].rewordings_left
    }
    :reword(number, text) => {
      @remarks.get(number - 1) is some(it)
        and it.author == role
        and it.rewordings_left > 0
        and (text == it.said or not it.is_conceded)
    }
    :end => is_live
    :approve(number) => not is_live and number == @draft and not @approvers.has(role)
    :decline => true
  }
}

fn Model.may_answer(self, role: Role, number: Int) -> Bool {
  @remarks.get(number - 1) is some(it)
    and it.author != role
    and it.heard is not none
    and not it.is_conceded
}

fn Model.label(self) -> Text {
  "{@remarks.size}{["?", "a", "b", "c"][@pending?.tries else 0]}"
}

// Returns the news.
fn Model.apply(edit self, role: Role, order: Order) -> Text {
  latest = @remarks.size
  tries = @pending?.tries else 0
  match order {
    :point(text) => "POINT {@add_remark(role, text, parent: 0)} WHO said: {text}"
    :rebut(parent, text) => "POINT {@add_remark(role, text, parent)} WHO rebutted {parent}: {text}"
    :say_back(text) => {
      @pending = Pending { tries: tries + 1, offer: text }
      "SUMMARY {@label()} WHO said it back: {text}"
    }
    :accept(label) => {
      @remarks[latest - 1].heard = @pending?.offer
      @pending = none
      @speaker = role.partner()
      "UNDERSTOOD {latest} WHO accepted {label}."
    }
    :clarify(text) => {
      line = "CLARIFIED {latest} WHO said that's not quite it: {text}"
      @pending = if tries < 3 { Pending { tries } } else { none }
      if tries < 3 { return line }
      "{line}\nMISSED {latest} After 3 tries, it goes down as never understood."
    }
    :concede(number, _) => {
      @remarks[number - 1].is_conceded = true
      "CONCEDED {number} WHO conceded it."
    }
    :reword(number, text) => {
      @remarks[number - 1].said = text
      @remarks[number - 1].rewordings_left -= 1
      "REWORDED {number} WHO reworded it: {text}"
    }
    :pass => {
      @passes += 1
      @speaker = role.partner()
      "PASSED WHO passed."
    }
    :end => "ENDED WHO ended the debate."
    :approve(number) => {
      @approvers.add(role)
      "APPROVED {number} WHO approved that draft."
    }
    :decline => {
      @is_declined = true
      "DECLINED WHO closed the debate. Nothing will be published."
    }
  }
}

fn Model.add_remark(edit self, author: Role, said: Str, parent: Int) -> Int {
  @remarks.push(Remark { author, said, parent })
  @pending = Pending {}
  @passes = 0
  @remarks.size
}

// The lines of the record for the points below this one, without their indents. 0 is the root.
pub fn Model.tree(self, parent: Int = 0) -> List<Text> {
  decreases @remarks.size - parent

  var lines = List<Text>()
  for index in parent..@remarks.size {
    it = @remarks[index]
    if it.parent != parent { continue }
    author = if it.author is :yes { "Yes" } else { "No" }
    role: Text = if parent == 0 { "makes a point" } else { "rebuts #{parent}" }
    outcome = match (it.heard, it.is_conceded) {
      (none, _) => "NEVER UNDERSTOOD"
      (_, true) => "CONCEDED"
      (_, false) => "DISPUTED"
    }

    mark = if it.rewordings_left < 3 { " (reworded)" } else { "" }
    lines.push("#{index + 1} {author} {role}{mark}: {outcome}")
    lines.push("said  > {it.said}")
    if it.heard is some(heard) { lines.push("heard > {heard}") }
    if @draft > 0 and @pending is not none and index == @remarks.size - 1 {
      lines.push("The debate ended with this point still open.")
    }

    lines.append(@tree(index + 1))
  }

  lines
}

// Chooses a reader and an order. Most are allowed and few end the debate, so that it gets
// somewhere.
pub fn Model.choose_order(self, edit rng: random.Rng, text: Str) -> (Role, Order) {
  number = 1 + rng.below(@remarks.size + 1)
  var orders: List<Order> = [:point(text), :say_back(text), :clarify(text), :rebut(number, text)]
  orders.append([:accept("{max(@remarks.size, 1)}a"), :approve(@draft), :approve(1)])
  if @pending?.offer is not none { orders.push(:accept(@label())) }
  if @remarks.size > 0 { orders.push(:rebut(@remarks.size, text)) }
  if rng.below(3) == 0 or @draft > 0 {
    orders.append([:concede(number, none), :concede(number, 1 + rng.below(4)), :pass])
  }

  if rng.below(2) == 0 { orders.push(:reword(number, text)) }
  if rng.below(30) == 0 { orders.push(:end) }
  if rng.below(if @draft > 0 { 8 } else { 150 }) == 0 { orders.push(:decline) }

  choices = orders.flat_map(order => Role.all.map(role => (role, copy order)))
  allowed = choices.filter(((role, order)) => @allows(role, order))
  pool = if allowed.is_empty() or rng.below(4) == 0 { choices } else { allowed }
  pool[rng.below(pool.size)]
}
