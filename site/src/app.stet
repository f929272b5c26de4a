import ./views/masthead { Masthead }
import ./views/summary { Summary }

view Page() {
  <main>
    <Masthead/>
    <Summary/>
  </main>
}
