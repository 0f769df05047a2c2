// Runs in Chromium for whole_words.py. It paints each page three times: whole, with only its words,
// and with no words. Then it lists the words that don't show whole on a plain ground.
const DOTS = 10;  // in a millimeter
const [WIDTH, HEIGHT] = [210 * DOTS, 297 * DOTS];

// A word needs this share of its size free all around it.
const HALO = 0.04;

async function paint(svg, style) {
  const image = new Image();
  const styled = svg.replace("</svg>", `<style>${style}</style></svg>`);
  await new Promise((loaded, failed) => {
    [image.onload, image.onerror] = [loaded, failed];
    image.src = `data:image/svg+xml,${encodeURIComponent(styled)}`;
  });
  const canvas = Object.assign(document.createElement("canvas"), { width: WIDTH, height: HEIGHT });
  const context = canvas.getContext("2d", { willReadFrequently: true });
  context.drawImage(image, 0, 0, WIDTH, HEIGHT);
  return context.getImageData(0, 0, WIDTH, HEIGHT).data;
}

// Returns the box around a text's ink and its halo, in dots.
function measure(text) {
  const style = getComputedStyle(text);
  const pen = document.createElement("canvas").getContext("2d");
  pen.font = `${style.fontWeight} 1000px ${style.fontFamily}`;
  pen.textAlign = style.textAnchor === "middle" ? "center" : "left";
  const ink = pen.measureText(text.textContent);

  const toPage = text.ownerSVGElement.getScreenCTM().inverse().multiply(text.getScreenCTM());
  const start = new DOMPoint(+text.getAttribute("x"), +text.getAttribute("y"));
  const { x, y } = start.matrixTransform(toPage);
  const size = +text.getAttribute("font-size") * toPage.a * DOTS;
  const [unit, halo] = [size / 1000, Math.max(1, Math.round(HALO * size))];
  return {
    words: text.textContent,
    color: style.fill.match(/\d+/g).map(Number),
    halo,
    left: Math.floor(x * DOTS - ink.actualBoundingBoxLeft * unit) - halo,
    right: Math.ceil(x * DOTS + ink.actualBoundingBoxRight * unit) + halo,
    top: Math.floor(y * DOTS - ink.actualBoundingBoxAscent * unit) - halo,
    bottom: Math.ceil(y * DOTS + ink.actualBoundingBoxDescent * unit) + halo,
  };
}

const at = (x, y) => 4 * (y * WIDTH + x);
const gap = (dots, i, color) => Math.max(...color.map((level, k) => Math.abs(dots[i + k] - level)));
const meet = (a, b) => a.left < b.right && b.left < a.right && a.top < b.bottom && b.top < a.bottom;

function fault(box, boxes, whole, words, ground) {
  const edge = 5 * DOTS;
  if (Math.min(box.left, box.top, WIDTH - box.right, HEIGHT - box.bottom) < edge) return "runs off";
  if (boxes.some((other) => other !== box && meet(box, other))) return "meets other words";

  let paper = null;
  for (let y = box.top; y < box.bottom; y++) {
    for (let x = box.left; x < box.right; x++) {
      if (words[at(x, y) + 3] < 128) continue;
      if (words[at(x, y) + 3] === 255 && gap(whole, at(x, y), box.color) > 24) return "is covered";
      paper ??= [...ground.slice(at(x, y), at(x, y) + 3)];
      for (const [dx, dy] of [[0, 0], [1, 0], [-1, 0], [0, 1], [0, -1]]) {
        if (gap(ground, at(x + dx * box.halo, y + dy * box.halo), paper) > 64) return "touches a picture";
      }
    }
  }
  return paper && gap(paper, 0, box.color) > 128 ? null : "doesn't show";
}

async function report(pages) {
  const found = [];
  for (const [name, svg] of pages) {
    document.body.innerHTML = svg;
    const boxes = [...document.querySelectorAll("text")].map(measure);
    const whole = await paint(svg, "");
    const words = await paint(svg, "* { visibility: hidden } text { visibility: visible }");
    const ground = await paint(svg, "text { visibility: hidden }");
    for (const box of boxes) {
      const wrong = fault(box, boxes, whole, words, ground);
      if (wrong) found.push(`${name}: "${box.words}" ${wrong}`);
    }
  }
  document.body.innerHTML = "<pre></pre>";
  document.querySelector("pre").textContent = JSON.stringify(found);
}
