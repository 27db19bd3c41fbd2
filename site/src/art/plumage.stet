// How to tell the species apart. Heads are drawn facing right, with the origin between the eyes.
import ../rules/species { Species }
import ./ink { Ink }
import ./pen { Pen, box, circle, oval }

pub type Markings = buttons | stripes | checks | skirt

pub data Plumage { coat: Ink, legs: Ink, skin: Ink, hair: Ink, markings: Markings }

fn Plumage.new(coat: Ink, legs: Ink, skin: Ink, hair: Ink, markings: Markings) -> Plumage {
  Plumage { coat, legs, skin, hair, markings }
}

pub table plumage_of(species: Species) -> Plumage {
  :luncher   => Plumage(:white, :leather, :fair, :leather, :checks)
  :grumbler  => Plumage(:slate, :gray, :fair, :gray, :buttons)
  :dowager   => Plumage(:plum, :slate, :fair, :white, :skirt)
  :basker    => Plumage(:blue, :sunburn, :sunburn, :sunburn, :stripes)
  :packer    => Plumage(:green, :leather, :brown, :black, :buttons)
  :explainer => Plumage(:leather, :slate, :tan, :white, :checks)
  :rambler   => Plumage(:white, :green, :fair, :leather, :buttons)
  :snapper   => Plumage(:rose, :navy, :brown, :black, :checks)
  :mapper    => Plumage(:verdigris, :leather, :tan, :leather, :buttons)
  :dozer     => Plumage(:rose, :blue, :fair, :gray, :stripes)
  :magpie    => Plumage(:navy, :white, :fair, :black, :buttons)
  :dauber    => Plumage(:navy, :black, :tan, :black, :stripes)
  :aunt      => Plumage(:green, :plum, :brown, :stone, :skirt)
  :straggler => Plumage(:haze, :leather, :fair, :leather, :buttons)
  :gawper    => Plumage(:scarlet, :slate, :tan, :black, :skirt)
  :fidget    => Plumage(:scarlet, :navy, :fair, :scarlet, :stripes)
}

pub fn draw_hat(pen: Pen, species: Species) {
  match species {
    :luncher => pen.line("M -12 12 q 8 14 20 6 M -14 10 q 6 18 18 13")
    :grumbler => brimmed(pen, "M -13 12 C -15 34 15 34 13 12 Z", 18.0, :black)
    :dowager => {
      pen.shape("M 2 20 C -4 44 -34 44 -38 22 C -26 32 -14 28 -8 18 Z", :white)
      brimmed(pen, "M -12 12 C -12 28 12 28 12 12 Z", 26.0, :plum)
    }
    :basker =>
      pen.shape("M -15 10 l -6 -2 2 8 4 -2 Q 0 28 13 15 l 5 3 1 -7 -6 1 Q 0 14 -15 10 Z", :white)
    :packer => {
      pen.shape(circle(-2.0, 29.0, 5.0), :white)
      brimmed(pen, "M -14 12 C -14 31 12 31 13 12 Z", 14.0, :scarlet)
    }
    :explainer => brimmed(pen, "M -11 12 L -13 35 13 35 11 12 Z", 18.0, :slate)
    :rambler => {
      pen.shape("M -8 15 Q -26 22 -24 40 Q -12 32 -8 15 Z", :scarlet)
      brimmed(pen, "M -13 12 L -7 30 0 27 6 30 13 12 Z", 19.0, :green)
    }
    :snapper => pen.shape("M -17 9 C -20 28 8 26 14 17 L 28 11 Q 0 14 -17 9 Z", :blue)
    :mapper => brimmed(pen, "M -17 12 C -16 36 16 36 17 12 Z M 0 30 Q 7 22 6 12", 23.0, :paper)
    :dozer => {
      pen.shape("M 14 12 C 6 36 -28 34 -32 6 Q -22 16 -16 9 Z", :blue)
      pen.shape(circle(-32.0, 3.0, 4.5), :white)
    }
    :magpie => {
      pen.shape("M -12 12 L -8 30 8 30 12 12 Z", :scarlet)
      pen.line("M 0 31 Q -18 34 -19 14", width: 2.6)
    }
    :dauber => pen.shape("M 13 12 C 30 24 -10 32 -24 16 Q -26 6 -14 10 Z M 0 25 l -1 5", :plum)
    :aunt => {
      brimmed(pen, "M -15 12 C -16 30 14 30 14 12 Z", 21.0, :rose)
      for x in [-8.0, 0.0, 8.0] { pen.shape(circle(x, 19.0, 4.0), :white, outline: 0.9) }
    }
    :straggler => pen.shape("M -25 5 L -14 15 -10 27 10 27 14 17 24 11 Q 0 15 -25 5 Z", :verdigris)
    :gawper => pen.shape(circle(-9.0, 21.0, 8.0), :black)
    :fidget => {
      pen.shape(oval(0.0, 20.0, 18.0, 6.0), :white)
      pen.limb("M 12 14 H -13 l -9 -7", 2.5, :navy)
    }
  }
}

fn brimmed(pen: Pen, crown: Str, brim: F64, ink: Ink) {
  pen.shape(crown, ink)
  pen.limb("M {-brim} 13 Q 0 11 {brim} 13", 2.2, ink)
}

pub fn draw_whiskers(pen: Pen, species: Species) {
  match species {
    :explainer =>
      pen.shape("M -9 -6 C -10 -24 6 -30 16 -34 Q 18 -20 15 -12 Q 2 -16 -9 -6 Z", :white)
    :grumbler => pen.shape("M -1 -12 Q 10 0 21 -11 Q 10 -8 -1 -12 Z", :gray)
    :dauber | :luncher => pen.line("M -1 -4 q 3 -6 12 -2 q 9 -6 14 0", width: 2.0)
    :gawper | :aunt =>
      pen.line("{circle(-1.0, 3.0, 7.6)} {circle(12.0, 3.0, 7.0)} M -9 4 h -7", width: 1.5)
    else => {}
  }
}

// What's carried in the spare hand, which is at the origin.
pub fn draw_belongings(pen: Pen, species: Species) {
  match species {
    :luncher => pen.limb("M -7 18 Q -6 2 5 -12", 7.0, :rose)
    :grumbler | :rambler => pen.limb("M 6 2 q -3 8 -7 0 L -5 -40", 1.6, :leather)
    :dowager | :aunt => pen.shape("M -5 -7 Q 0 8 5 -7 M -7 -7 h 14 l 3 -13 h -20 Z", :rose)
    :packer | :straggler =>
      pen.shape("{box(-14.0, -22.0, 28.0, 19.0)} M -7 -3 v -19 M 7 -3 v -19", :leather)
    :explainer => pen.shape("{box(-11.0, -4.0, 15.0, 20.0)} M -8 -4 v 20", :scarlet)
    :mapper => pen.shape(
      "M -22 -12 l 9 3 9 -3 9 3 v 22 l -9 -3 -9 3 -9 -3 Z m 9 3 v 22 m 9 -3 v -22",
      :white,
    )
    :snapper => {
      pen.shape(box(-11.0, -3.0, 21.0, 15.0), :black)
      pen.shape(circle(0.0, 5.0, 5.0), :sky)
    }
    :basker | :fidget => {
      pen.shape("M -5 10 L 0 -7 5 10 Z", :tan)
      pen.shape(circle(0.0, 14.0, 6.0), :rose)
    }
    :magpie => pen.shape("M -4 0 v -5 C -16 -12 -6 -20 -4 -26 h 8 C 6 -20 16 -12 4 -5 v 5 Z", :blue)
    :dauber => {
      pen.shape(oval(-6.0, 2.0, 13.0, 9.0), :plaster)
      pen.dashes("M -14 0 Q -10 8 0 6", 0.1, 6.0, 4.0, :scarlet)
    }
    :dozer =>
      pen.shape("M -13 2 Q 0 -2 9 2 Q 6 -12 9 -26 Q 0 -22 -13 -26 Q -10 -12 -13 2 Z", :white)
    :gawper => {}
  }
}

// The origin is at its owner's feet.
pub fn draw_rucksack(pen: Pen) {
  pen.shape("M -10 48 H -42 Q -52 70 -42 94 H -10 Z M -46 78 h 30 M -38 82 v -14", :leather)
  pen.shape("{circle(-33.0, 102.0, 9.0)} {circle(-33.0, 102.0, 4.0)}", :rose)
}
