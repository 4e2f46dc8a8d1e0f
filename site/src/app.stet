view Page() {
  <main><h1>"Draw a Horn"</h1></main>
}
