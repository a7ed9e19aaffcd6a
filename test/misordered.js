// Gives the text of each block in which something is drawn to the left of what comes before it.
// Each of `names` counts as one piece, whichever way it reads. So does an avatar's pair of initials,
// and every other character.
names => {
  // A tooltip can't be measured, so a copy of it is.
  const tooltips = [...document.querySelectorAll("[title]")].map(({ title }) =>
    document.body.appendChild(Object.assign(document.createElement("p"), { textContent: title })));

  const pieces = new RegExp(`${names.join("|")}|[\\p{sc=Arabic}\\p{sc=Hebrew}]+|[^\\s\\p{Cf}]`, "gu");
  const boxesByBlock = new Map();
  const texts = document.createTreeWalker(document.body, NodeFilter.SHOW_TEXT);
  for (let text; text = texts.nextNode();) {
    let block = text.parentElement;
    while (/^(inline|contents)/.test(getComputedStyle(block).display)) block = block.parentElement;
    if (!boxesByBlock.has(block)) boxesByBlock.set(block, []);

    for (const piece of text.data.matchAll(pieces)) {
      const range = new Range();
      range.setStart(text, piece.index);
      range.setEnd(text, piece.index + piece[0].length);
      boxesByBlock.get(block).push([...range.getClientRects()].filter(box => box.width > 0));
    }
  }

  const isOnSameLine = (a, b) => Math.abs(a.top + a.bottom - b.top - b.bottom) < a.height;
  const isBackward = (earlier, later) =>
    earlier.some(a => later.some(b => isOnSameLine(a, b) && b.right <= a.left + 1));
  const found = [...boxesByBlock]
    .filter(([_, boxes]) => boxes.slice(1).some((later, i) => isBackward(boxes[i], later)))
    .map(([block]) => block.textContent);

  for (const tooltip of tooltips) tooltip.remove();
  return found;
}
