/* The page's layouts, and the lengths that several sheets have to agree on.

   A sheet asks for a layout by its name, as in `@variant phone { … }`, and never by a window's size.
   The build turns each name into its media query, and refuses one that isn't here. That's the only
   part of Tailwind that's used, so its theme is emptied. */
@import "tailwindcss/theme.css" layer(theme);
@theme { --*: initial; }

/* Every window is one of these three. src/app.css places the wall and the workbench in each.

   On a laptop, they're side by side, tags are beside their robots, and the page needn't scroll.
   On a tablet, they're side by side, and the workbench stays in sight while the wall scrolls.
   On a phone, the workbench is across the bottom, with its hatches in a row. */
@custom-variant laptop (@media (width >= 1180px));
@custom-variant tablet (@media (720px <= width < 1180px));
@custom-variant phone (@media (width < 720px));

/* A tablet or a phone. The meter sticks to the top, and tags hang below their robots. */
@custom-variant narrow (@media (width < 1180px));

/* An upright phone holds the workbench to the bottom of the window, so that it only grows upward.
   What comes and goes is put on top, where it can't move a button that's about to be pressed again:

       toasts, over the wall
       a hint, or the notes that were wrong          .advice, from Desk
       a striped or dotted cable, or a refusal       .builder-message, from Builders
       the robot's name, its hatches and "Built by"
       Undo, Hint, Present and Give up

   In a lower window, that would hide the shelves. So a sideways phone has the workbench beside
   them, and a tiny window scrolls it with them. A phone that's none of the three has it at the
   bottom, with the advice under "Built by". */
@custom-variant upright-phone (@media (width < 720px) and (height >= 540px));
@custom-variant sideways-phone (@media (540px <= width < 720px) and (height < 540px));
@custom-variant tiny-window (@media (width < 540px) and (height < 440px));

/* On a laptop, or a tablet that's at least 700 high, the whole workbench has to stay in sight and
   keep still. So long advice scrolls by itself, and below 760 the workbench is made compact. */
@custom-variant scrolling-advice {
  @variant laptop { @slot; }
  @variant tablet { @media (height >= 700px) { @slot; } }
}

@custom-variant low-laptop { @variant laptop { @media (height < 760px) { @slot; } } }
@custom-variant compact-workbench { @variant scrolling-advice { @media (height < 760px) { @slot; } } }

@custom-variant phone-or-compact {
  @variant phone { @slot; }
  @variant compact-workbench { @slot; }
}

/* These have to change together:

   - A width or a height that parts two layouts above is written on both sides of it.
   - README.md promises sizes of window, and src/layouts/windows.tests tries each layout at its edges.
   - The compact workbench and the five shelves (--pitch, in style.css) each have to fit the lowest
     laptop, under the masthead.
   - If a phone's workbench, the meter or a tag grows, so must its room below. */
:root {
  --page-width: 1720px;
  --masthead-height: 56px;
  --page-foot: 12px;
  --above-and-below: calc(var(--masthead-height) + var(--page-foot));
  --lowest-laptop: 620px;

  /* What a robot that's scrolled to has to clear. The meter is 45px high, a hanging tag 60px, and a
     phone's workbench about 310px with a hint on it. The rest is to spare. */
  --room-for-meter: 70px;
  --room-for-tag: 70px;
  --room-for-workbench: 342px;
}
