// Lists what's wrong with how the page is laid out, as it stands. An open dialog or peek is all
// that's looked at, since it's meant to cover the rest.
(() => {
  const faults = []
  const front = document.querySelector('dialog[open]') ?? document.querySelector('#peeked')?.parentElement
  const all = selector => [...(front ?? document).querySelectorAll(selector)]
  const name = element => (element.ariaLabel ?? element.innerText).split('\n')[0]
  const root = document.documentElement
  if (root.scrollWidth > root.clientWidth) faults.push('the page scrolls sideways')
  if (front && front.scrollWidth > front.clientWidth) faults.push('what is open scrolls sideways')

  for (const control of all('button, input')) {
    control.scrollIntoView({block: 'center', inline: 'center'})
    const box = control.getBoundingClientRect()
    const hit = document.elementFromPoint(box.x + box.width / 2, box.y + box.height / 2)
    if (!control.contains(hit)) faults.push(`"${name(control)}" takes no click`)
  }

  // Each line of words, as far as it shows. Letters fill only the middle of their line's height.
  const lines = []
  const texts = document.createTreeWalker(front ?? document.querySelector('main'), NodeFilter.SHOW_TEXT)
  for (let text; (text = texts.nextNode());) {
    const owner = text.parentElement, words = text.data.trim().slice(0, 30)
    if (!words || owner.closest('.map, .sr-only, [role=tooltip]') && !front) continue

    const holder = owner.closest('button, .slip, .notebook, dialog, .peek > *, main')
    const bounds = holder.getBoundingClientRect(), range = new Range()
    range.selectNodeContents(text)
    for (const {left, right, top, bottom, height} of range.getClientRects()) {
      const line = {words, owner, left, right, top: top + height / 3, bottom: bottom - height / 3}
      if (left < Math.max(bounds.left, 0) - 1 || right > Math.min(bounds.right, innerWidth) + 1) {
        faults.push(`"${words}" runs off the side`)
      }
      if (line.top >= bounds.top && line.bottom <= bounds.bottom) lines.push(line)
      else if (getComputedStyle(holder).overflowY != 'auto') faults.push(`"${words}" runs off the end`)
    }
  }

  // The almanac's dates are meant to scroll under its heading and its notice.
  const layer = line => getComputedStyle(line.owner.closest('.months') ?? line.owner).position == 'sticky'
  for (const [i, a] of lines.entries()) {
    for (const b of lines.slice(0, i)) {
      const meet = a.left + 2 < b.right && b.left + 2 < a.right && a.top < b.bottom && b.top < a.bottom
      if (meet && layer(a) == layer(b)) faults.push(`"${a.words}" is printed across "${b.words}"`)
    }
  }

  // The notebook's last 24 pixels may fade out.
  for (const entry of all('.notebook article')) {
    const notebook = entry.parentElement, style = getComputedStyle(notebook)
    const room = notebook.clientHeight - (style.maskImage == 'none' ? 0 : 20)
    if (notebook.firstElementChild.offsetHeight + parseFloat(style.rowGap) + entry.offsetHeight > room) {
      faults.push(`the notebook has no room for "${name(entry)}"`)
    }
  }

  return [...new Set(faults)]
})()
