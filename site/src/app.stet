import ./views/board { Board }

view Page() {
  <main class="light"><Board/></main>
}
