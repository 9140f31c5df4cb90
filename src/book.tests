import server/scenarios { anonymous }
import ../share/lettering { Style }
import ./account { joined, signed_in }
import ./main { play }
import ./people { invited }

with scenarios

const steep_gold = Style { slant: :steep, weight: :fine, flourishes: :lavish, ink: :gold }

fn numbered(number: Int) -> Sample { Sample { number, name: "", style: steep_gold } }

test "a book is in the order of its numbers, and each is used once" {
  play(() => {
    cleo = signed_in("admin")
    for number in [10, 2, 9] { cleo.send(Server.book.add(numbered(number))) }
    expect cleo.send(Server.book.add(numbered(9))) fails e
      and e.message == "You already have a No. 9."
    expect cleo.send(Server.book.list()).map(sample => sample.number) == [2, 9, 10]
  })
}

test "each calligrapher has their own book, and nobody else has one" {
  play(() => {
    (cleo, (dev, _)) = (signed_in("admin"), invited("dev", :calligrapher))
    cleo.send(Server.book.add(numbered(1)))
    expect dev.send(Server.book.list()).is_empty()
    dev.send(Server.book.add(numbered(1)))
    expect joined("ann").send(Server.book.add(numbered(1))) fails e and e.kind is :forbidden
    expect anonymous().send(Server.book.list()) fails e and e.kind is :signed_out
  })
}
