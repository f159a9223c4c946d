// How figures and lists are written on the page.

pub fn dollars(amount: Int) -> Text { "${amount.with_commas()}" }

expect dollars(1250) == "$1,250"
