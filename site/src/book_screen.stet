// A calligrapher's book of samples.
import ../../src/book
import ./layout { Shell }
import ./sample_card { SampleCard }

view BookScreen() at "/samples" in Shell {
  live samples = await Server.book.list()

  <title>"Sample book"</title>
  <h1>"Sample book"</h1>
  <ul class="samples">
    for sample in @samples { <SampleCard sample={sample}></SampleCard> }
  </ul>
}
