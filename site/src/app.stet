import ./screens/script_screen { ScriptScreen }

view Page() {
  <main><ScriptScreen/></main>
}
