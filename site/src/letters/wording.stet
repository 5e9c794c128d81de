// Every sentence that a guest reads, in each language.
import ../rules/days { date_of }
import ../rules/request { Language }

// The values are already written out in the guest's language.
pub type Sentence =
  | greeting(name: Text)
  | confirmed(dates: Text)
  | changed(dates: Text)
  | boat_changed
  | offered(asked: Text, dates: Text)
  | offered_as_asked(dates: Text)
  | declined(dates: Text)
  | canceled(dates: Text)
  | places(guests: Int, nights: Int, price: Text)
  | boat_up(town: Text, day: Text, leaves: Text, arrives: Text)
  | boat_down(town: Text, day: Text, leaves: Text, arrives: Text)
  | held_until(day: Text)
  | farewell
  | subject(lodge: Text)
  | boat_changed_subject(lodge: Text)

pub fn say(sentence: Sentence, language: Language) -> Text {
  match language {
    :english => in_english(sentence)
    :portuguese => in_portuguese(sentence)
    :spanish => in_spanish(sentence)
  }
}

fn in_english(sentence: Sentence) -> Text {
  match sentence {
    :greeting(name) => "Dear {name},"
    :confirmed(dates) => "We're delighted to confirm your stay {dates}."
    :changed(dates) => "Your stay has changed, and is now {dates}."
    :boat_changed =>
      "The boat's details have changed. Please go by this letter, in place of our last."
    :offered(asked, dates) => "Thank you for asking about a stay {asked}. Everyone reaches us by a long boat ride, so we plan our dates around the boat. Could you come {dates} instead?"
    :offered_as_asked(dates) => "We'd be glad to have you {dates}."
    :declined(dates) => "Thank you for writing. We're sorry that we can't have you {dates}, and hope to welcome you another time."
    :canceled(dates) => "Your stay {dates} has been canceled. We hope to welcome you another time."
    :places(guests, nights, price) => "A cabin of your own and the boat both ways, for {guests.with_noun("guest", "guests")} and {nights.with_noun("night", "nights")}, come to {price}."
    :boat_up(town, day, leaves, arrives) =>
      "{day}: the boat leaves {town} at {leaves}, and reaches the lodge at {arrives}."
    :boat_down(town, day, leaves, arrives) =>
      "{day}: the boat leaves the lodge at {leaves}, and reaches {town} at {arrives}."
    :held_until(day) =>
      "We'll hold the cabin and your seats until the end of {day}. Please let us know by then."
    :farewell => "Warm wishes from the river,"
    :subject(lodge) => "Your stay at {lodge}"
    :boat_changed_subject(lodge) => "New boat details for your stay at {lodge}"
  }
}

fn in_portuguese(sentence: Sentence) -> Text {
  match sentence {
    :greeting(name) => "Olá, {name}!"
    :confirmed(dates) => "É com alegria que confirmamos a sua estadia {dates}."
    :changed(dates) => "A sua estadia foi alterada, e agora vai {dates}."
    :boat_changed =>
      "Os detalhes do barco mudaram. Por favor, considere esta mensagem no lugar da anterior."
    :offered(asked, dates) => "Agradecemos o seu pedido de estadia {asked}. Todos chegam aqui depois de uma longa viagem de barco, por isso as nossas datas dependem dele. Seria possível vir {dates}?"
    :offered_as_asked(dates) => "Será um prazer ter a sua visita {dates}."
    :declined(dates) => "Agradecemos o seu contato. Infelizmente não temos como confirmar uma estadia {dates}. Esperamos a sua visita em outra ocasião."
    :canceled(dates) =>
      "A sua estadia {dates} foi cancelada. Esperamos a sua visita em outra ocasião."
    :places(guests, nights, price) => "Uma cabana privativa e o barco de ida e volta, para {guests.with_noun("pessoa", "pessoas")} e {nights.with_noun("noite", "noites")}, ficam em {price}."
    :boat_up(town, day, leaves, arrives) =>
      "{day}: o barco sai de {town} às {leaves} e chega à pousada às {arrives}."
    :boat_down(town, day, leaves, arrives) =>
      "{day}: o barco sai da pousada às {leaves} e chega a {town} às {arrives}."
    :held_until(day) => "A cabana e os lugares no barco ficam reservados até o fim do dia {day}. Aguardamos a sua resposta até lá."
    :farewell => "Um abraço aqui do rio,"
    :subject(lodge) => "Sua estadia: {lodge}"
    :boat_changed_subject(lodge) => "Novos detalhes do barco para a sua estadia: {lodge}"
  }
}

fn in_spanish(sentence: Sentence) -> Text {
  match sentence {
    :greeting(name) => "Hola, {name}:"
    :confirmed(dates) => "Nos alegra confirmar su estadía {dates}."
    :changed(dates) => "Su estadía ha cambiado, y ahora es {dates}."
    :boat_changed => "Los detalles del bote han cambiado. Por favor, guíese por este mensaje en lugar del anterior."
    :offered(asked, dates) => "Gracias por su solicitud de estadía {asked}. Todos llegan aquí tras un largo viaje en bote, así que nuestras fechas dependen de él. ¿Podría venir {dates}?"
    :offered_as_asked(dates) => "Será un gusto recibir su visita {dates}."
    :declined(dates) => "Gracias por escribirnos. Lamentamos no poder confirmar una estadía {dates}. Esperamos su visita en otra ocasión."
    :canceled(dates) => "Su estadía {dates} ha sido cancelada. Esperamos su visita en otra ocasión."
    :places(guests, nights, price) => "Una cabaña privada y el bote de ida y vuelta, para {guests.with_noun("persona", "personas")} y {nights.with_noun("noche", "noches")}, cuestan {price}."
    :boat_up(town, day, leaves, arrives) =>
      "{day}: el bote sale de {town} a las {leaves} y llega al albergue a las {arrives}."
    :boat_down(town, day, leaves, arrives) =>
      "{day}: el bote sale del albergue a las {leaves} y llega a {town} a las {arrives}."
    :held_until(day) => "Reservamos la cabaña y los asientos hasta el final del {day}. Por favor, responda antes de que venza el plazo."
    :farewell => "Un saludo desde el río,"
    :subject(lodge) => "Su estadía en {lodge}"
    :boat_changed_subject(lodge) => "Nuevos detalles del bote para su estadía en {lodge}"
  }
}

table month_names(language: Language) -> Str {
  :english    => "January February March April May June July August September October November December"
  :portuguese => "janeiro fevereiro março abril maio junho julho agosto setembro outubro novembro dezembro"
  :spanish    => "enero febrero marzo abril mayo junio julio agosto septiembre octubre noviembre diciembre"
}

pub fn day_and_month(day: Int, language: Language) -> Text {
  date = date_of(day)
  month = month_names(language).words().list()[date.month - 1]
  if language == :english { "{date.day} {month}" } else { "{date.day} de {month}" }
}

pub fn from_to(first: Int, last: Int, language: Language) -> Text {
  (from, to) = (day_and_month(first, language), day_and_month(last, language))
  year = date_of(last).year
  match language {
    :english => "from {from} to {to} {year}"
    :portuguese => "de {from} a {to} de {year}"
    :spanish => "del {from} al {to} de {year}"
  }
}

// In Portuguese and Spanish a comma would be read as a decimal mark, so thousands are spaced.
pub fn amount(symbol: Str, units: Int, language: Language) -> Text {
  digits = units.with_commas()
  if language == :english { "{symbol}{digits}" } else { "{symbol} {digits.replace(",", " ")}" }
}
