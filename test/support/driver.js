// Runs in every tab before the page's own script. It finds things, and works the controls. What a
// check measures is in that check's own file.
{
  const one = selector => document.querySelector(selector);
  const all = selector => [...document.querySelectorAll(selector)];
  const control = name => all("button, input").find(it => (it.ariaLabel ?? it.textContent) == name);

  // A box is measured from the corner of the window, and `onPage` allows for any scrolling.
  const boxOf = thing => thing.getBoundingClientRect().toJSON();
  const onPage = ({ x, y, width, height }) => ({ x: x + scrollX, y: y + scrollY, width, height });

  // This is where the letters are, even if they've run out of their element.
  const lettersOf = element => {
    const letters = document.createRange();
    letters.selectNodeContents(element);
    return letters;
  };

  const until = async condition => {
    const deadline = performance.now() + 120_000;
    while (!condition()) {
      if (performance.now() > deadline) throw Error(`this never came true: ${condition}`);
      await new Promise(requestAnimationFrame);
    }
  };

  // Puts a picture that's given in base 64 on a new canvas.
  const decode = async png => {
    const image = new Image();
    image.src = `data:image/png;base64,${png}`;
    await image.decode();
    const canvas = document.createElement("canvas");
    [canvas.width, canvas.height] = [image.width, image.height];
    canvas.getContext("2d").drawImage(image, 0, 0);
    return canvas;
  };

  // recoloring.js counts any later use of this as the page's.
  const { getImageData } = CanvasRenderingContext2D.prototype;
  const pixelsOf = (canvas, x = 0, y = 0, width = canvas.width, height = canvas.height) =>
    getImageData.call(canvas.getContext("2d"), x, y, width, height).data;

  window.driver = {
    one, all, control, boxOf, onPage, lettersOf, until, decode, pixelsOf,

    arrive: () => until(() => control("Years")),
    press: name => control(name).click(),

    slideTo(day) {
      control("Years").value = day;
      control("Years").dispatchEvent(new Event("input", { bubbles: true }));
    },

    restyle(rules) {
      const sheet = new CSSStyleSheet();
      sheet.replaceSync(rules);
      document.adoptedStyleSheets = [sheet];
    },
  };
}
