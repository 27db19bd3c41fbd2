import ./square { Square }

view Page() {
  <main><Square/></main>
}
