#!/usr/bin/env python3
"""Untangles many drawings, and checks that librsvg paints each the same before and after.

Its argument, if any, is the number of random drawings. With --deep, about one in a thousand beyond
the usual 500 has a <use> that librsvg 2.54 misdraws, as README.md says.
"""
import ctypes
import itertools
import os
import random
import re
import subprocess
import sys
import urllib.parse
import xml.etree.ElementTree as ElementTree

SIZE = 160

try:
    rsvg = ctypes.CDLL("librsvg-2.so.2")
except OSError:
    with open(os.environ["SKIP_FILE"], "w") as skip:
        skip.write("librsvg isn't installed")
    sys.exit(0)


def call(name, *arguments):
    function = getattr(rsvg, name)
    function.restype = ctypes.c_void_p
    return ctypes.c_void_p(function(*arguments))


def render(source):
    # librsvg's quarter turn isn't exact, which can shift a pattern by a pixel.
    source = source.replace(b"rotate(90)", b"matrix(0 1 -1 0 0 0)")
    pixels = ctypes.create_string_buffer(SIZE * SIZE * 4)
    handle = call("rsvg_handle_new_from_data", source, ctypes.c_size_t(len(source)), None)
    assert handle, "librsvg can't read the drawing"
    surface = call("cairo_image_surface_create_for_data", pixels, 0, SIZE, SIZE, SIZE * 4)
    context = call("cairo_create", surface)
    viewport = (ctypes.c_double * 4)(0, 0, SIZE, SIZE)
    call("rsvg_handle_render_document", handle, context, viewport, None)
    call("cairo_destroy", context)
    call("cairo_surface_destroy", surface)
    call("g_object_unref", handle)
    return pixels.raw


def differences(before, after):
    """Counts the color channels that differ by more than the smoothing of an edge explains."""
    first, second = render(before), render(after)
    return 0 if first == second else sum(abs(a - b) > 48 for a, b in zip(first, second))


HEAD = """<svg xmlns="http://www.w3.org/2000/svg" viewBox="-80 -80 160 160" {}>
<style>.warm {{ fill: orange; stroke-width: 3 }} .inked {{ stroke: navy }}</style>
<defs>
<linearGradient id="fade"><stop/><stop offset="1" stop-color="pink"/></linearGradient>
<linearGradient id="ems" gradientUnits="userSpaceOnUse" x2="1em">
<stop/><stop offset="1" stop-color="pink"/></linearGradient>
<clipPath id="clip"><circle r="25"/></clipPath>
<clipPath id="half" clipPathUnits="objectBoundingBox"><rect width=".5" height="1"/></clipPath>
<mask id="veil"><circle r="28" fill="silver"/></mask>
<filter id="shift"><feOffset dx="5" dy="3"/></filter>
<mask id="pane" maskUnits="userSpaceOnUse" x="-20" y="-20"><circle r="28" fill="silver"/></mask>
<filter id="slide" filterUnits="userSpaceOnUse" x="-20" y="-20"><feOffset dx="5" dy="3"/></filter>
<marker id="dot"><rect width="3" height="2"/></marker>
</defs>
"""
SHAPES = [
    'rect x="-9" y="4" width="30" height="17"',
    'rect x="3" y="-20" width="24" height="14" rx="9"',
    'circle cx="-12" cy="-7" r="13"',
    'ellipse cx="8" cy="9" rx="19" ry="8"',
    'line x1="-20" x2="15" y2="22"',
    'polyline points="0,0 20,5 -5,25"',
    'polygon points="0 -20 12 16 -19 -6 19 -6 -12 16"',  # librsvg can't read "0-20" here.
    'path d="m-20-5h12v-9c5-9 14-9 19 0s9 14 3 19q-6 9-14 4t-12 3z"',
    'path d="M-5 3a18 9 25 1 0 14-6l4 9A3 4 0 01-9 20z"',
]
TRANSFORMS = [
    "translate(13 -8)", "scale(1.3)", "scale(.7)", "scale(1.4 .8)", "scale(-1 1)", "rotate(90)",
    "rotate(37 5 9)", "skewX(20)", "matrix(.9 .3 .5 -1 4 2)",
]
STYLES = [
    ("fill", "red"), ("fill", "none"), ("fill", "inherit"), ("fill", "url(#fade)"),
    ("fill", "currentColor"), ("color", "teal"), ("fill-opacity", ".5"), ("fill-rule", "evenodd"),
    ("stroke", "blue"), ("stroke", "gold"), ("stroke", "none"), ("stroke-width", "4"),
    ("stroke-dasharray", "7.3 3.1"), ("stroke-dashoffset", "2.3"), ("stroke-linejoin", "round"),
    ("stroke-linecap", "square"), ("paint-order", "stroke"),
]
RARE_STYLES = [
    ("opacity", ".6"), ("clip-path", "url(#clip)"), ("clip-path", "url(#half)"),
    ("display", "none"), ("visibility", "hidden"), ("marker-mid", "url(#dot)"), ("fill", "bogus"),
    ("stroke-width", ".2em"), ("vector-effect", "non-scaling-stroke"), ("mask", "url(#veil)"),
    ("filter", "url(#shift)"), ("font-size", "25"), ("text-anchor", "end"),
    ("fill", "url(#ems)"),
]
SYMBOLS = ['overflow="visible"', 'overflow="visible" fill="tan"', 'viewBox="-20 -20 40 40"', ""]
USE_SIZES = ["", "", "", 'width="100%" height="100%"', 'width="30" height="20"', 'width="0"']


class Artist:
    def __init__(self, seed):
        self.random = random.Random(seed)
        self.ids = []
        self.styles = list(STYLES)

    def attributes(self):
        styles = dict(self.random.sample(self.styles, self.random.randrange(4)))
        if self.random.random() < 0.15:
            styles.update([self.random.choice(RARE_STYLES)])
        if self.random.random() < 0.3:
            styles = {"style": ";".join(f"{name}:{value}" for name, value in styles.items())}
        if self.random.random() < 0.15:
            styles["class"] = self.random.choice(["warm", "inked", "inked warm"])
        if self.random.random() < 0.6:
            steps = self.random.sample(TRANSFORMS, self.random.randint(1, 2))
            styles["transform"] = " ".join(steps)
        return " ".join(f'{name}="{value}"' for name, value in styles.items())

    def use(self, target):
        return f'use href="#{target}" x="7" y="-4" {self.random.choice(USE_SIZES)}'

    def elements(self, depth):
        return "".join(self.element(depth) for _ in range(self.random.randint(1, 3)))

    def element(self, depth):
        roll = self.random.random()
        if roll < 0.04:
            name = f"tile{len(self.styles)}"
            self.styles += [("fill", f"url(#{name})")] * 3
            return f'<pattern id="{name}" width=".5" height=".5"><circle r="6"/></pattern>\n'
        if roll < 0.1 and depth:
            return f"<defs>{self.elements(depth - 1)}</defs>\n"
        if roll < 0.15 and depth:
            contents = self.elements(depth - 1)
            self.ids.append(f"n{len(self.ids)}")
            symbol = f'<symbol id="{self.ids[-1]}" {self.random.choice(SYMBOLS)}>{contents}</symbol>'
            return f"{symbol}<{self.use(self.ids[-1])}/>\n"
        attributes = self.attributes()
        if roll < 0.5 and depth:
            tag, contents = "g", self.elements(depth - 1)
        elif roll < 0.65 and self.ids:
            tag, contents = self.use(self.random.choice(self.ids)), ""
        elif roll > 0.95:
            tag, contents = 'text x="-5" y="9"', 'Lo<tspan stroke="green">go</tspan>'
        else:
            tag, contents = self.random.choice(SHAPES), ""
        self.ids.append(f"n{len(self.ids)}")
        return f'<{tag} id="{self.ids[-1]}" {attributes}>{contents}</{tag.split()[0]}>\n'

    def drawing(self):
        return HEAD.format(self.random.choice(["", 'stroke="gray"'])) + self.elements(4) + "</svg>"


def plain_drawing(contents):
    return HEAD.format("") + contents + "</svg>"


def paints():
    """Spellings of a paint, whether they're old, new or wrong."""
    yield from ["#f00", "#f008", "#ff000080", "f00", "Red", "transparent", "color(srgb 1 0 0)"]
    for link in ["#fade", " #fade ", "&quot;#fade&quot;", "", "#fade x", "#fade(x", "&quot;#fade"]:
        yield f"url({link})"
    channels = [
        "9 0 0", "9% 0% 0%", "9% 0 0", "9 50% 50%", "9deg 50% 50%", "none 0% 0%", "9 0 0 .5",
    ]
    for name in ["rgb", "RGBA", "hsl", "hsla", "hwb", "lab", "oklch"]:
        for values in channels:
            yield f"{name}({values.replace(' ', ',')})"
            yield f"{name}({values} / .8)"


def painted_drawings():
    """Each paint on a group, a use and a shape, with each way of falling back on another."""
    for paint, name in itertools.product(paints(), ["fill", "stroke", "color"]):
        rows = []
        for own in [
            f'{name}="{paint}"',
            f'{name}="gold" style="{name}:{paint}"',
            f'style="{name}:url(#ems);{name}:{paint}"',
            f'style="{name}:none;{name}:{paint}"',
        ]:
            rows += [
                f'<g {own}><rect width="16" height="3"/></g>',
                f'<use href="#bar" {own}/>',
                f'<rect width="16" height="3" {own}/>',
            ]
        outer = 'color="teal" fill="currentColor" stroke="currentColor"'
        yield plain_drawing('<defs><rect id="bar" width="16" height="3"/></defs>' + "".join(
            f'<g {outer} transform="translate(-9 {12 * at - 75}) scale(2)">{row}</g>\n'
            for at, row in enumerate(rows)
        ))


def slips(css):
    """The CSS with each character left out, and with each kind of punctuation put in."""
    for at in range(len(css)):
        yield css[:at] + css[at + 1:]
        for piece in [*"'()[]{};\\", "&quot;", "&#10;", "/*", "/**/"]:
            yield css[:at] + piece + css[at:]


def misspelled_drawings():
    body = '<g class="b" transform="scale(2)"><rect class="a" width="20" height="20" {}/></g>'
    for sheet in slips(".a{font-family:'A';stroke:red} .b{fill:rgb(9,99,0)}"):
        yield plain_drawing(f"<style>{sheet}</style>" + body.format(""))
    for style in slips("stroke-width:5;stroke:red;font-variant:'A'"):
        yield plain_drawing(body.format(f'style="{style}"'))
    for style in slips("color:red;fill:url(a.svg) currentColor"):
        yield plain_drawing(f'<g style="{style}">{body.format("")}</g>')


def included(kind, source):
    link = f"data:text/{'xml' if kind == 'xml' else 'css'},{urllib.parse.quote(source)}"
    return f'<include xmlns="http://www.w3.org/2001/XInclude" parse="{kind}" href="{link}"/>'


def foreign_drawings():
    """Elements in each language, written out or included, in each place that may be rewritten."""
    languages = ["http://www.w3.org/2000/svg", "http://www.w3.org/1999/xhtml", "urn:editor", ""]
    contents = [
        '<rect xmlns="{}" width="20" height="20"/>',
        '<use xmlns="{}" href="#outer" x="30"/>',
        '<style xmlns="{}">g > circle {{ fill: red }}</style>',
    ]
    elements = [each.format(language) for each in contents for language in languages]
    elements += [included("xml", each) for each in elements]
    elements.append(f"<style>{included('text', 'g > circle { fill: red }')}</style>")
    for element, place in itertools.product(elements, [
        '<g transform="translate(9 30)" fill="teal">{}</g>',
        '<defs><g id="a">{}</g></defs><use href="#a" y="30" fill="teal"/>',
    ]):
        yield plain_drawing('<g id="outer"><circle r="9"/></g>' + place.format(element))


def layered_drawings():
    """Each effect on a group, with each on a use in it, over contents that are tilted or not.

    librsvg 2.54 leaves a target's own transform out of its use's bounding box, against the
    standards. So the transform is one level down here, and the model tries it on the target.
    """
    effects = [
        'opacity=".6"', 'style="mix-blend-mode:multiply"', 'clip-path="url(#clip)"',
        'clip-path="url(#half)"', 'mask="url(#veil)"', 'mask="url(#pane)"', 'filter="url(#shift)"',
        'filter="url(#slide)"',
    ]
    transforms = ["scale(-1 1)", "rotate(37)"]
    for outer, inner, transform in itertools.product(effects, effects, transforms):
        yield plain_drawing(
            f'<defs><g id="a"><g transform="{transform}"><circle cx="5" r="20"/>'
            '<rect width="30" height="9" fill="gold"/></g></g></defs>'
            f'<g transform="translate(9 -5)" fill="teal"><g {outer}><g transform="scale(1.3)">'
            f'<circle cx="-9" r="15" fill="red"/><use href="#a" x="7" y="-4" {inner}/></g></g></g>'
        )


def check(source, options):
    command = [os.environ["PROGRAM"], *options]
    run = subprocess.run(command, input=source, capture_output=True, check=True)
    assert differences(source, run.stdout) == 0, "the picture changed"

    elements = list(ElementTree.fromstring(run.stdout).iter())
    ids = [element.get("id") for element in elements]
    for name in re.findall(r'(?:url\(|href=")#(\w+)', run.stdout.decode()):
        assert ids.count(name) == 1, f"#{name} isn't there exactly once"
    groups = sum(element.tag.endswith("}g") for element in elements)
    assert run.stderr.count(b": kept <g") == groups, "a group has no reason"


if __name__ == "__main__":
    seeds = range(int(sys.argv[1]) if sys.argv[1:] else 500)
    drawings = itertools.chain(
        (Artist(seed).drawing() for seed in seeds),
        painted_drawings(),
        misspelled_drawings(),
        foreign_drawings(),
        layered_drawings(),
    )
    for number, source in enumerate(drawings):
        for options in [[], ["--deep"]]:
            try:
                check(source.encode(), options)
            except AssertionError as failure:
                sys.exit(f"drawing {number} {options}: {failure}\n{source}")
