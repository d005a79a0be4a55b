// What a step's picture and notes are made from.
import ./objects { ObjectId, Objects }
import ./program { Program }
import ./scene { Card, Row, Spot }

// Each row of a card is a line of its box.
pub data Sources { example: read Program, objects: read Objects, cards: read Map<ObjectId, Card> }

pub fn Sources.row(self, spot: Spot) -> read Row { @cards[spot.card].rows[spot.row] }
