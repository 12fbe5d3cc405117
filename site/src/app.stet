import ./course
import ./scene { Scene }

view Page() {
  <main>
    <header><h1>"Butter Side Up"</h1></header>
    <div class="stage"><Scene setup={course.open(8).setup}/></div>
  </main>
}
