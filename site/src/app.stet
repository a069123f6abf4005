import ./ui/picture { Picture }

view Page() {
  <main><Picture/></main>
}
