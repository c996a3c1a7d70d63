import ./views/columns { Columns }

view Page() {
  <main><Columns/></main>
}
