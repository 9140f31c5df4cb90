// A calligrapher's book of samples.
import ../../src/book
import ./layout { Layout }

view BookScreen() at "/samples" in Layout {
  live samples = await Server.book.list()

  <title>"Sample book"</title>
  <h1>"Sample book"</h1>
  <ul class="list">
    for sample in @samples { <li>"No. {sample.number}: {sample.style.phrase()}"</li> }
  </ul>
}
