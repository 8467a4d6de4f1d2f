// Saves the map as a picture.
import browser
import ./land

// The layers are copied from the page, so the file shows just what the screen does. That's why
// they're styled by attributes, and not by the style sheet.
pub fn download() {
  var svg = "<svg xmlns='http://www.w3.org/2000/svg' viewBox='0 0 {land.width} {land.height}'>"
  for layer in document.query_selector_all(".aerial-view > svg") {
    svg.add(XMLSerializer().serialize_to_string(layer))
  }

  Files.download(File([svg + "</svg>"], "irrigation-circles.svg", type: "image/svg+xml"))
}
