import ./map { AerialView }

view Page() {
  <main>
    <h1>"Painting with Irrigation Circles"</h1>
    <AerialView/>
  </main>
}
