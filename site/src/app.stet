// Channels for Eels. rules/ has what's proved, life/ moves the eels, draw/ has the shaders, and
// page/ has the controls.
import ./page/picture { Picture }

view Page() {
  <main><Picture/></main>
}
