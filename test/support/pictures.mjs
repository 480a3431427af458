// Finds out what really shows, by comparing pictures of the window.

// These run in the page.
function boxesOf(selector) {
  return [...document.querySelectorAll(selector)].map(element => element.getBoundingClientRect().toJSON());
}

async function contrastsBetween(pictures, boxes) {
  const [first, second] = await Promise.all(pictures.map(async png => {
    const bitmap = await createImageBitmap(new Blob([Uint8Array.from(atob(png), byte => byte.charCodeAt(0))]));
    const pen = new OffscreenCanvas(bitmap.width, bitmap.height).getContext("2d");
    pen.drawImage(bitmap, 0, 0);
    return pen;
  }));

  // This is WCAG's contrast ratio, which goes from 1 to 21.
  const linear = level => level <= 10 ? level / 3294.6 : ((level / 255 + 0.055) / 1.055) ** 2.4;
  const light = (data, at) => 0.2126 * linear(data[at]) + 0.7152 * linear(data[at + 1]) + 0.0722 * linear(data[at + 2]) + 0.05;

  // Only ink counts, since a mark that has lost its color still makes a gap in a line behind it.
  const isDark = matchMedia("(prefers-color-scheme: dark)").matches;
  return boxes.map(({ x, y, width, height }) => {
    const area = [Math.round(x), Math.round(y), Math.max(1, Math.round(width)), Math.max(1, Math.round(height))];
    const [one, other] = [first, second].map(pen => pen.getImageData(...area).data);
    let most = 1, strong = 0;
    for (let at = 0; at < one.length; at += 4) {
      const contrast = isDark ? light(one, at) / light(other, at) : light(other, at) / light(one, at);
      most = Math.max(most, contrast);
      if (contrast >= 3) strong++;
    }

    return { most, share: strong / (one.length / 4) };
  });
}

export async function addStyles(tab, rules) {
  await tab.run(rules => {
    document.adoptedStyleSheets.push(new CSSStyleSheet());
    document.adoptedStyleSheets.at(-1).replaceSync(rules);
  }, rules);
}

// Measures the ink that `change` takes away, inside each match's box, less `inset` pixels all
// round. For each it gives the `most` contrast of any pixel, and the `share` that have 3 or more.
export async function effectOf(tab, selector, change, inset = 0) {
  const picture = async () => (await tab.send("Page.captureScreenshot", { optimizeForSpeed: true })).data;
  const boxes = (await tab.run(boxesOf, selector)).map(({ x, y, width, height }) => (
    { x: x + inset, y: y + inset, width: width - 2 * inset, height: height - 2 * inset }
  ));
  const before = await picture();
  await change();
  return tab.run(contrastsBetween, [before, await picture()], boxes);
}

// How each match stands out from what's behind it.
export async function inkOf(tab, selector, inset = 0) {
  const ink = await effectOf(tab, selector, () => addStyles(tab, `${selector} { opacity: 0 !important }`), inset);
  await tab.run(() => void document.adoptedStyleSheets.pop());
  return ink;
}
