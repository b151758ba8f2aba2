import ./rules/settings { Method }
import ./views/ladder { Ladder }

view Page() {
  <main class="lanes">
    for method in Method.all { <Ladder method={method}/> }
  </main>
}
