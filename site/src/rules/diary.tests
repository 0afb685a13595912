import ./helpers {
  SomeTubs, delivery_of, march, order_of, outlook_of_red, red, small_studio, white,
}

fn story(diary: Diary) -> List<Text> {
  diary.movements(red).map(it => "{it.kind.name} {it.amount / 100}")
}

test "entries are read by their dates, whatever order they were written in" {
  var diary = small_studio()
  diary.record_count(red, march(9), 500)
  diary.record_count(white, march(3), 100)
  diary.write(march(4), delivery_of(red, 6))
  diary.record_count(red, march(1), 200)
  expect story(diary) == ["counted 2", "delivered 6", "counted 5"]
}

test "a recount corrects the day's count, unless a delivery came between" {
  var diary = small_studio()
  diary.record_count(red, march(1), 2000)
  diary.record_count(red, march(1), 200)
  diary.write(march(1), delivery_of(red, 6))
  diary.record_count(red, march(1), 800)
  expect story(diary) == ["counted 2", "delivered 6", "counted 8"]
}

test "a delivery that was already counted goes before that day's count" {
  var diary = small_studio()
  diary.record_count(red, march(1), 300)
  diary.record_count(red, march(2), 800)
  diary.write(march(2), delivery_of(red, 6, shelf: :already_counted))
  expect story(diary) == ["counted 3", "delivered 6", "counted 8"]
}

test "a delivery to an empty shelf is also a count of nothing" {
  var diary = small_studio()
  diary.write(march(2), delivery_of(red, 6, shelf: :was_empty))
  expect story(diary) == ["tick 0", "delivered 6"]
}

test "a tick goes before the count with its goods, and stays with them if that's cleared" {
  var diary = small_studio()
  diary.record_count(red, march(2), 500)
  diary.write(march(2), delivery_of(red, 6, shelf: :empty_then_counted))
  diary.record_count(red, march(2), 400)
  expect story(diary) == ["tick 0", "delivered 6", "counted 4"]
  diary.erase(diary.entries[0].id)
  expect story(diary) == ["tick 0", "delivered 6"]
}

type Logged = at_once | before_a_count | after_a_count | after_a_count_and_a_gift

// Red had 20 tubs five open days ago. Its shelf is seen before today's goods come, and none is used
// after that.
test "however late a day's deliveries are logged, none is queried, lost or taken as used" (
  deliveries: List<(SomeTubs, Logged)>,
) {
  var diary = small_studio()
  diary.record_count(red, march(-6), 2000)
  left = each(0, 5)
  var tubs = u16(left)
  if left == 0 {
    diary.write(march(1), delivery_of(red, 6, shelf: :was_empty))
    tubs += 6
  } else {
    diary.record_count(red, march(1), 500)
  }

  for (came, logged) in deliveries {
    tubs += came
    is_late = logged is :after_a_count | :after_a_count_and_a_gift
    if not is_late { diary.write(march(1), delivery_of(red, came)) }
    if logged != :at_once { diary.record_count(red, march(1), Int(tubs) * 100) }
    if logged == :after_a_count_and_a_gift {
      diary.write(march(1), delivery_of(red, 1, is_extra: true))
      tubs += 1
    }

    if is_late {
      diary.write(march(1), delivery_of(red, came, shelf: :already_counted))
    }
  }

  it = outlook_of_red(diary)
  expect it.history.queries.is_empty() and it.on_shelf == Int(tubs) * 100
  expect it.estimate?.rate == (20 - left) * 200_000
}

test "a confirmation doesn't carry over to another number" {
  var diary = small_studio()
  diary.record_count(red, march(1), 300)
  diary.confirm_count(diary.entries[0].id)
  diary.record_count(red, march(1), 300)
  expect story(diary) == ["confirmed 3"]
  diary.record_count(red, march(1), 3000)
  expect story(diary) == ["counted 30"]
}

test "a supply that's removed takes only its own entries with it" {
  var diary = small_studio()
  for supply in [red, white] {
    diary.record_count(supply, march(1), 300)
    diary.write(march(2), order_of(supply, 6))
    diary.write(march(3), delivery_of(supply, 6))
  }

  whites = diary.entries[3..].map(it => it.id)
  diary.remove_supply(red)
  expect diary.entries.map(it => it.id) == whites and diary.supply(red) is none
}

test "a diary reads back as it was saved, unless its ids clash" {
  var diary = small_studio()
  diary.write(march(2), delivery_of(red, 6, shelf: :was_empty))
  saved = json.encode(diary)
  expect json.try_decode<Diary>(saved) == diary
  expect json.try_decode<Diary>(saved.replace(`"id":2`, `"id":1`)) is none
  expect json.try_decode<Diary>(`{}`) is none
}

test "the latest open days apply, until others are set for all along" {
  var diary = small_studio()
  diary.write(march(15), :open_days([:monday]))
  diary.write(march(8), :open_days([:monday, :tuesday]))
  expect diary.calendar().load_between(march(0), march(21)) == 800
  diary.set_week_all_along([:friday], march(15))
  expect diary.calendar().load_between(march(0), march(21)) == 300
}

test "a diary with an order on a truck that no form offers can't be read" {
  var diary = small_studio()
  diary.write(march(1), order_of(red, 6, truck: 91))
  saved = json.encode(diary)
  expect json.try_decode<Diary>(saved) == diary
  expect json.try_decode<Diary>(saved.replace(`"truck":91`, each(`"truck":92`, `"truck":-1`)))
    is none
}
