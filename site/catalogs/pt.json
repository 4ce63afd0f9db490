{
  "deps/extra/data_table/data_table.Say.table_ascending: {column}, ascending": "{column}, crescente",
  "deps/extra/data_table/data_table.Say.table_blank: (blank)": "(em branco)",
  "deps/extra/data_table/data_table.Say.table_clear_filters: Clear filters": "Limpar filtros",
  "deps/extra/data_table/data_table.Say.table_clear_selection: Clear selection": "Limpar seleção",
  "deps/extra/data_table/data_table.Say.table_columns: Columns": "Colunas",
  "deps/extra/data_table/data_table.Say.table_descending: {column}, descending": "{column}, decrescente",
  "deps/extra/data_table/data_table.Say.table_filter: Filter by {column}": "Filtrar por {column}",
  "deps/extra/data_table/data_table.Say.table_filter_in_use: Filter by {column} ({count, number})": "Filtrar por {column} ({count, number})",
  "deps/extra/data_table/data_table.Say.table_loading: Loading…": "Carregando…",
  "deps/extra/data_table/data_table.Say.table_no: No": "Não",
  "deps/extra/data_table/data_table.Say.table_no_matches: No results": "Nenhum resultado",
  "deps/extra/data_table/data_table.Say.table_no_matches_hint: Try other words, or fewer filters.": "Tente outras palavras ou menos filtros.",
  "deps/extra/data_table/data_table.Say.table_no_rows: Nothing here yet": "Nada por aqui ainda",
  "deps/extra/data_table/data_table.Say.table_number: {n, number}": "{n, number}",
  "deps/extra/data_table/data_table.Say.table_page_size: Rows per page": "Linhas por página",
  "deps/extra/data_table/data_table.Say.table_reset: Reset": "Redefinir",
  "deps/extra/data_table/data_table.Say.table_resize: Resize {column}": "Redimensionar {column}",
  "deps/extra/data_table/data_table.Say.table_search: Search": "Buscar",
  "deps/extra/data_table/data_table.Say.table_select_all: Select all {total, number}": "Selecionar todas as {total, number}",
  "deps/extra/data_table/data_table.Say.table_select_page: Select all rows shown": "Selecionar todas as linhas exibidas",
  "deps/extra/data_table/data_table.Say.table_select_row: Select {row}": "Selecionar {row}",
  "deps/extra/data_table/data_table.Say.table_selected: {count, number} of {total, number} selected": "{count, number} de {total, number} selecionadas",
  "deps/extra/data_table/data_table.Say.table_showing: {first, number}–{last, number} of {total, number}": "{first, number}–{last, number} de {total, number}",
  "deps/extra/data_table/data_table.Say.table_sort: Sort by": "Ordenar por",
  "deps/extra/data_table/data_table.Say.table_sort_rank: {column}, sort {rank, number}": "{column}, critério {rank, number}",
  "deps/extra/data_table/data_table.Say.table_unsorted: Default order": "Ordem padrão",
  "deps/extra/data_table/data_table.Say.table_yes: Yes": "Sim",
  "deps/extra/data_table/pagination.Say.pagination_next: Next page": "Próxima página",
  "deps/extra/data_table/pagination.Say.pagination_number: {page, number}": "{page, number}",
  "deps/extra/data_table/pagination.Say.pagination_page: Page {page, number}": "Página {page, number}",
  "deps/extra/data_table/pagination.Say.pagination_pages: Pages": "Páginas",
  "deps/extra/data_table/pagination.Say.pagination_previous: Previous page": "Página anterior",
  "deps/extra/sortable/sortable.Say.sortable_canceled: Canceled. {row} is back at {at} of {count} in {list}.": "Cancelado. {row} voltou à posição {at} de {count} em {list}.",
  "deps/extra/sortable/sortable.Say.sortable_dropped: Dropped {row}, {at} of {count} in {list}.": "Você soltou {row}, {at} de {count} em {list}.",
  "deps/extra/sortable/sortable.Say.sortable_gone: {row} is no longer in {list}.": "{row} não está mais em {list}.",
  "deps/extra/sortable/sortable.Say.sortable_handle: Move {row}": "Mover {row}",
  "deps/extra/sortable/sortable.Say.sortable_lifted: Picked up {row}, {at} of {count} in {list}. The arrow keys move it, Space drops it, and Escape cancels.": "Você pegou {row}, {at} de {count} em {list}. As setas movem, Espaço solta e Esc cancela.",
  "deps/extra/sortable/sortable.Say.sortable_moved: {row} is {at} of {count} in {list}.": "{row} está na posição {at} de {count} em {list}.",
  "document: Questions for the Candidates": "Perguntas às Candidaturas",
  "site/src/answer_progress.Say.go_to: Statement {number}: {position}": "Afirmação {number}: {position}",
  "site/src/answer_progress.Say.go_to_double: Statement {number}: {position}, counts double": "Afirmação {number}: {position}, vale em dobro",
  "site/src/answers_screen.Say.counter: Statement {number} of {total}": "Afirmação {number} de {total}",
  "site/src/candidate_list.Say.ask_remove: Remove {name} ({email}) from this election?": "Remover {name} ({email}) desta eleição?",
  "site/src/candidate_list.Say.cut_short: Only {shown} of the {total} people who match are shown. Type more to narrow the list.": "Só aparecem {shown} das {total} pessoas encontradas. Digite mais para refinar a lista.",
  "site/src/candidate_list.Say.move: Choose an office for {name} ({email})": "Escolher um cargo para {name} ({email})",
  "site/src/candidate_list.Say.remove: Remove {name} ({email})": "Remover {name} ({email})",
  "site/src/candidate_screen.Say.apart: {points, plural, =0 {Same answer} one {# point apart} other {# points apart}}": "{points, plural, =0 {Mesma resposta} one {# ponto de distância} other {# pontos de distância}}",
  "site/src/home_screen.Say.counts: {candidates, plural, one {# candidate} other {# candidates}} · {statements, plural, one {# statement} other {# statements}}": "{candidates, plural, =0 {# candidaturas} one {# candidatura} other {# candidaturas}} · {statements, plural, =0 {# afirmações} one {# afirmação} other {# afirmações}}",
  "site/src/matches_screen.Say.against: {count, plural, one {Tie-break: against you # time} other {Tie-break: against you # times}}": "{count, plural, =0 {Desempate: contra você # vezes} one {Desempate: contra você # vez} other {Desempate: contra você # vezes}}",
  "site/src/matches_screen.Say.compare: Compare all answers with {name}": "Comparar todas as respostas com {name}",
  "site/src/matches_screen.Say.seated: {seats, plural, one {Closest for the seat} other {Among the closest for the # seats}}": "{seats, plural, one {Maior afinidade para a vaga} other {Entre as maiores afinidades para as # vagas}}",
  "site/src/matches_screen.Say.skipped: {count, plural, one {Skipped # statement that you answered} other {Skipped # statements that you answered}}": "{count, plural, one {Pulou # afirmação que você respondeu} other {Pulou # afirmações que você respondeu}}",
  "site/src/matches_screen.Say.tie: Because of a tie, {count} candidates are highlighted for {seats, plural, one {# seat} other {# seats}}.": "Por causa de um empate, há {count} candidaturas em destaque para {seats, plural, one {# vaga} other {# vagas}}.",
  "site/src/meter.Say.answered: {done} of {total} answered": "{done} de {total} respondidas",
  "site/src/meter.Say.apart: {distance} of {out_of} points apart": "Distância: {distance} de {out_of} pontos",
  "site/src/next_step.Say.disabled: {name} can't sign in, because their account is disabled.": "{name} não consegue entrar, porque está com a conta desativada.",
  "site/src/next_step.Say.invited: {name} can't sign in, because they haven't accepted their invitation.": "{name} não consegue entrar, porque não aceitou o convite.",
  "site/src/next_step.Say.not_due: The candidates were given until {day}.": "O prazo anunciado vai até {day}.",
  "site/src/next_step.Say.unfinished: Some statements still have no answer from {names}.": "Ainda faltam respostas de {names}.",
  "site/src/next_step.Say.vacant: Nobody is standing for {office}.": "Ninguém concorre a {office}.",
  "site/src/office_choice.Say.ask: Which office does {name} ({email}) stand for?": "A qual cargo {name} ({email}) concorre?",
  "site/src/office_list.Say.change: Edit the office “{name}”": "Editar o cargo “{name}”",
  "site/src/office_list.Say.remove: Remove the office “{name}”": "Remover o cargo “{name}”",
  "site/src/office_text.Say.seats: {count, plural, one {# seat} other {# seats}}": "{count, plural, one {# vaga} other {# vagas}}",
  "site/src/office_text.Say.yours: You're standing for {office}.": "Você concorre a {office}.",
  "site/src/people_screen.Say.give_role: Change role to {role}": "Mudar função para {role}",
  "site/src/people_screen.Say.manage: Manage {email}": "Gerenciar {email}",
  "site/src/prompt.Say.answered: You've answered {done} of {total}.": "Você respondeu {done} de {total}.",
  "site/src/prompt.Say.begin: Answer {total, plural, one {# statement} other {# statements}}, and see which candidates come closest to you.": "Responda a {total, plural, one {# afirmação} other {# afirmações}} e veja quais candidaturas mais se aproximam de você.",
  "site/src/prompt.Say.reply: You're a candidate, with {left, plural, one {# statement} other {# statements}} left to answer.": "Você está concorrendo e ainda tem {left, plural, one {# afirmação} other {# afirmações}} para responder.",
  "site/src/set_aside.Say.count: {total, plural, one {# reply is} other {# replies are}} set aside": "{total, plural, one {# resposta guardada} other {# respostas guardadas}} à parte",
  "site/src/statement_list.Say.remove: Remove “{text}”": "Remover “{text}”",
  "site/src/statement_list.Say.reword: Edit “{text}”": "Editar “{text}”",
  "site/src/statement_text.Say.only_for: For {names}": "Para {names}",
  "site/src/statements_screen.Say.silent: No answer from {names}": "Sem resposta de {names}",
  "text: (what you haven't saved will be lost)": "(o que você não salvou será perdido)",
  "text: A candidate is against you when you agree and they disagree, or the reverse, and when they skipped a statement that you strongly agree or strongly disagree with. A neutral answer is never against, and what matters double counts twice here too.": "Uma candidatura está contra você quando você concorda e ela discorda, ou o contrário, e quando ela pulou uma afirmação com que você concorda totalmente ou de que discorda totalmente. Uma resposta neutra nunca conta como contra, e o que vale em dobro também conta duas vezes aqui.",
  "text: A change made by the previous account may or may not have been saved.": "Uma alteração feita pela conta anterior pode ou não ter sido salva.",
  "text: A change wasn't kept, because its item has been closed, replaced or removed.": "Uma alteração não foi mantida, porque o item foi fechado, substituído ou removido.",
  "text: A password has to be 1 to 4,096 bytes.": "A senha deve ter de 1 a 4.096 bytes.",
  "text: A published election can't be deleted.": "Uma eleição publicada não pode ser excluída.",
  "text: A secretary or an admin can't be a candidate. An admin has to make them a member first.": "Quem é da secretaria ou da administração não pode concorrer. Antes, a administração precisa mudar a função dessa pessoa para Membro.",
  "text: A service that this site needs isn't available. Please try again.": "Um serviço de que este site precisa está indisponível. Tente novamente.",
  "text: A statement that the candidate skipped is 4 points, wherever you stand.": "Uma afirmação que a candidatura pulou vale 4 pontos, seja qual for a sua posição.",
  "text: A statement that you skip counts as the greatest possible distance from every member.": "Uma afirmação que você pular conta como a maior distância possível de cada associado.",
  "text: Account disabled": "Conta desativada",
  "text: Account menu": "Menu da conta",
  "text: Actions": "Ações",
  "text: Active": "Ativa",
  "text: Add a candidate": "Adicionar candidatura",
  "text: Add an office": "Adicionar um cargo",
  "text: Add at least one candidate first.": "Antes, adicione pelo menos uma candidatura.",
  "text: Add office": "Adicionar cargo",
  "text: Add statement": "Adicionar afirmação",
  "text: Admin": "Administração",
  "text: Agree": "Concordo",
  "text: All replies": "Todas as respostas",
  "text: An admin can demote or disable any other admin, including you.": "Quem administra pode rebaixar ou desativar qualquer outra conta de administração, inclusive a sua.",
  "text: An admin has to make them a member first.": "Antes, a administração precisa mudar a função dessa pessoa para Membro.",
  "text: An election that's no longer available": "Uma eleição que não está mais disponível",
  "text: An office has 1 to 20 seats.": "Um cargo tem de 1 a 20 vagas.",
  "text: An office that has been removed": "Um cargo que foi removido",
  "text: Another office already has that name.": "Outro cargo já tem esse nome.",
  "text: Another tab is sending this.": "Outra aba está enviando isto.",
  "text: Answer a statement for this office, and you'll see who comes closest to you.": "Responda a uma afirmação deste cargo para ver quem mais se aproxima de você.",
  "text: Answer a statement or more, and you'll see here who comes closest to you.": "Responda a pelo menos uma afirmação para ver aqui quem mais se aproxima de você.",
  "text: Answer the rest": "Responder às restantes",
  "text: Anything that they've written will be deleted.": "Tudo o que essa pessoa escreveu será excluído.",
  "text: At the same distance, whoever is against you fewer times comes first. If that's equal too, they share a place.": "Com a mesma distância, vem primeiro quem está contra você menos vezes. Se isso também empatar, as candidaturas dividem a colocação.",
  "text: Back": "Voltar",
  "text: Before you vote for the board, see whose positions come closest to your own.": "Antes de votar para a diretoria, veja quem tem as posições mais próximas das suas.",
  "text: Board elections": "Eleições da diretoria",
  "text: Cancel": "Cancelar",
  "text: Candidates": "Candidaturas",
  "text: Candidates are replying": "Recebendo respostas",
  "text: Candidates reply": "Candidaturas respondem",
  "text: Change": "Alterar",
  "text: Change password": "Alterar senha",
  "text: Change your answers": "Mudar suas respostas",
  "text: Choose a password": "Escolha uma senha",
  "text: Choose a position, and explain it.": "Escolha uma posição e justifique-a.",
  "text: Choose an office for {candidate} first.": "Antes, escolha um cargo para {candidate}.",
  "text: Choose one of the options.": "Escolha uma das opções.",
  "text: Clear answer": "Limpar resposta",
  "text: Code": "Código",
  "text: Continue as a visitor": "Continuar como visitante",
  "text: Continue here": "Continuar aqui",
  "text: Copy the statements of": "Copiar as afirmações de",
  "text: Counts double": "Vale em dobro",
  "text: Create an account": "Criar uma conta",
  "text: Create draft": "Criar rascunho",
  "text: Current password": "Senha atual",
  "text: Day of the vote": "Dia da votação",
  "text: Delete": "Excluir",
  "text: Delete election": "Excluir eleição",
  "text: Delete this election?": "Excluir esta eleição?",
  "text: Disable": "Desativar",
  "text: Disabled": "Desativada",
  "text: Disagree": "Discordo",
  "text: Discard": "Descartar",
  "text: Discard all of your changes, including the ones that you've just made?": "Descartar todas as suas alterações, inclusive as que você acabou de fazer?",
  "text: Discard them all": "Descartar todas",
  "text: Dismiss": "Fechar",
  "text: Done": "Concluído",
  "text: Draft": "Rascunho",
  "text: Each gets an email. After this, the offices and the statements can't be changed, but you can still add, move or remove candidates.": "Cada uma receberá um e-mail. Depois disso, os cargos e as afirmações não podem ser alterados, mas ainda dá para adicionar, remover ou trocar de cargo as candidaturas.",
  "text: Each gets an email. After this, the statements can't be changed, but you can still add or remove candidates.": "Cada uma receberá um e-mail. Depois disso, as afirmações não podem ser alteradas, mas ainda dá para adicionar ou remover candidaturas.",
  "text: Each office's list counts only the statements that its candidates were asked.": "A lista de cada cargo conta só as afirmações feitas às candidaturas desse cargo.",
  "text: Each step between your answer and a candidate's is one point, so opposite ends are 4 points apart.": "Cada passo entre a sua resposta e a de uma candidatura vale um ponto, então os extremos ficam a 4 pontos.",
  "text: Edit details": "Editar detalhes",
  "text: Elections": "Eleições",
  "text: Email": "E-mail",
  "text: Enable": "Reativar",
  "text: Enter a date.": "Informe uma data.",
  "text: Enter a name of up to 100 characters.": "Informe um nome de até 100 caracteres.",
  "text: Enter a name of up to 60 characters.": "Informe um nome de até 60 caracteres.",
  "text: Enter a title of up to 100 characters.": "Informe um título de até 100 caracteres.",
  "text: Enter a whole number.": "Informe um número inteiro.",
  "text: Enter the year in full.": "Informe o ano completo.",
  "text: Erase": "Apagar",
  "text: Erase all your answers for this election?": "Apagar todas as suas respostas nesta eleição?",
  "text: Erase and sign out": "Apagar e sair",
  "text: Erase my answers": "Apagar minhas respostas",
  "text: Every member will see the replies, and no candidate can change theirs. This can't be undone.": "Todos os associados verão as respostas, e nenhuma candidatura poderá alterar as suas. Não é possível desfazer.",
  "text: Explain your answer, in up to 1,000 characters.": "Justifique sua resposta, em até 1.000 caracteres.",
  "text: Farthest first": "Mais distantes primeiro",
  "text: Follow the candidates' progress, and publish their replies.": "Acompanhe o andamento das candidaturas e publique as respostas.",
  "text: For all offices": "Para todos os cargos",
  "text: Forgot your password?": "Esqueceu sua senha?",
  "text: Get a new link": "Pedir um novo link",
  "text: Go to the desk": "Ir para a secretaria",
  "text: Go to the elections": "Ir para as eleições",
  "text: How closeness is worked out": "Como a afinidade é calculada",
  "text: If that address has an account, a link is on its way. We send at most one every ten minutes. If your invitation has expired, ask to be invited again.": "Se esse endereço tiver uma conta, um link está a caminho. Enviamos no máximo um a cada dez minutos. Se o seu convite expirou, peça um novo.",
  "text: In order": "Em ordem",
  "text: Introduce yourself (optional)": "Apresente-se (opcional)",
  "text: Introduction": "Apresentação",
  "text: Invitation": "Convite",
  "text: Invitation not accepted": "Convite não aceito",
  "text: Invite": "Convidar",
  "text: Invite someone": "Convidar alguém",
  "text: Invite someone who has no account": "Convidar quem ainda não tem conta",
  "text: Invited": "Convite enviado",
  "text: It was saved": "Foi salvo",
  "text: It wasn't saved": "Não foi salvo",
  "text: It will keep trying.": "Ela continuará tentando.",
  "text: Its offices are copied too, but not its candidates.": "Os cargos também são copiados, mas as candidaturas não.",
  "text: Its statements, and all that the candidates have written, will be lost.": "As afirmações e tudo o que as candidaturas escreveram serão perdidos.",
  "text: Join": "Cadastrar",
  "text: Keep mine": "Manter a minha versão",
  "text: Keep the introduction to 2,000 characters.": "Limite a apresentação a 2.000 caracteres.",
  "text: Keep the topic to 30 characters.": "Limite o tema a 30 caracteres.",
  "text: Keep them": "Mantê-las",
  "text: Keep this to 600 characters.": "Limite este texto a 600 caracteres.",
  "text: Keyboard shortcuts": "Atalhos de teclado",
  "text: Member": "Membro",
  "text: Members compare": "Associados comparam",
  "text: Name": "Nome",
  "text: Name or email": "Nome ou e-mail",
  "text: Neutral": "Neutro",
  "text: New election": "Nova eleição",
  "text: New office": "Novo cargo",
  "text: New password": "Nova senha",
  "text: New statement": "Nova afirmação",
  "text: Next": "Próxima",
  "text: No answer": "Sem resposta",
  "text: No matches": "Nenhum resultado",
  "text: No office yet": "Ainda sem cargo",
  "text: No other election": "Nenhuma outra eleição",
  "text: No points apart is 100%, and as far apart as possible is 0%.": "Distância zero dá 100%, e a maior distância possível dá 0%.",
  "text: Nobody is standing for this office.": "Ninguém concorre a este cargo.",
  "text: Nobody is standing yet.": "Ainda não há candidaturas.",
  "text: Nobody was found.": "Ninguém foi encontrado.",
  "text: Not counted": "Fora do cálculo",
  "text: Notifications": "Notificações",
  "text: OK": "OK",
  "text: Offices": "Cargos",
  "text: Only for these offices (optional)": "Só para estes cargos (opcional)",
  "text: Only secretaries can see a draft. Open it when the statements are final.": "Só a secretaria vê um rascunho. Abra a eleição quando as afirmações forem definitivas.",
  "text: Only you can read your replies, and you can change them until the secretary publishes them.": "Só você lê suas respostas, e pode alterá-las até a secretaria publicá-las.",
  "text: Only you can see this. It's a guide, and not a vote.": "Só você vê isto. É uma orientação, não um voto.",
  "text: Only you can see your answers. Any statement that you skip is left out of your matches.": "Só você vê suas respostas. As afirmações que você pular ficam fora do cálculo.",
  "text: Open": "Abrir",
  "text: Open the election to the candidates first.": "Antes, abra a eleição às candidaturas.",
  "text: Open this election to the candidates?": "Abrir esta eleição às candidaturas?",
  "text: Open to candidates": "Abrir às candidaturas",
  "text: Order": "Ordem",
  "text: Overview": "Visão geral",
  "text: Part of it may have been done, so please check.": "Parte disso pode ter sido feita. Confira.",
  "text: Part of this form may not have loaded. Continue anyway?": "Parte deste formulário pode não ter carregado. Continuar mesmo assim?",
  "text: Password": "Senha",
  "text: People": "Pessoas",
  "text: Please sign in.": "Entre na sua conta.",
  "text: Publish": "Publicar",
  "text: Publish the replies": "Publicar as respostas",
  "text: Publish the replies?": "Publicar as respostas?",
  "text: Questions for the Candidates": "Perguntas às Candidaturas",
  "text: Read their explanations": "Ler as justificativas",
  "text: Reload": "Recarregar",
  "text: Remove": "Remover",
  "text: Remove this office?": "Remover este cargo?",
  "text: Remove this statement?": "Remover esta afirmação?",
  "text: Replies due": "Prazo das respostas",
  "text: Replies published": "Respostas publicadas",
  "text: Review your replies": "Revisar suas respostas",
  "text: Role": "Função",
  "text: Save": "Salvar",
  "text: Save introduction": "Salvar apresentação",
  "text: Save reply": "Salvar resposta",
  "text: Seats": "Vagas",
  "text: Secretary": "Secretaria",
  "text: Secretary's desk": "Secretaria",
  "text: See it": "Ver",
  "text: See whose positions come closest to your own.": "Veja quem tem as posições mais próximas das suas.",
  "text: See your matches": "Ver suas afinidades",
  "text: Send a link": "Enviar um link",
  "text: Set password": "Definir senha",
  "text: Sign in": "Entrar",
  "text: Sign in again": "Entre novamente",
  "text: Sign in again first.": "Antes, entre novamente.",
  "text: Sign in with it": "Entrar com ela",
  "text: Sign out": "Sair",
  "text: Sign out, and erase what you haven't sent?": "Sair e apagar o que você não enviou?",
  "text: Signing out. Please keep this page open while your changes are sent.": "Saindo. Mantenha esta página aberta enquanto suas alterações são enviadas.",
  "text: Skip": "Pular",
  "text: Some changes haven't been saved. Sign out anyway?": "Algumas alterações não foram salvas. Sair mesmo assim?",
  "text: Some of what you typed was missed while the form was busy. Please check the form before you send it.": "Parte do que você digitou se perdeu enquanto o formulário estava ocupado. Confira-o antes de enviar.",
  "text: Something that you sent earlier may not have been saved.": "Algo que você enviou antes pode não ter sido salvo.",
  "text: Something that you sent earlier wasn't saved.": "Algo que você enviou antes não foi salvo.",
  "text: Something wasn't saved, because you were being signed in or out. Please try again.": "Algo não foi salvo, porque você estava entrando ou saindo. Tente novamente.",
  "text: Something went wrong.": "Algo deu errado.",
  "text: Start answering": "Começar a responder",
  "text: Statement": "Afirmação",
  "text: Statements": "Afirmações",
  "text: Status": "Situação",
  "text: Still a secretary": "Ainda na secretaria",
  "text: Still an admin": "Ainda na administração",
  "text: Strongly agree": "Concordo totalmente",
  "text: Strongly disagree": "Discordo totalmente",
  "text: Suggestions": "Sugestões",
  "text: That account has been disabled.": "Essa conta foi desativada.",
  "text: That account may be in use, so it can't be withdrawn.": "Essa conta pode estar em uso, então o convite não pode ser cancelado.",
  "text: That account needs a code to sign in, and this page can't take one.": "Essa conta exige um código para entrar, e esta página não tem como recebê-lo.",
  "text: That changed just as you pressed it, so nothing was done. Please check it and press again.": "Isso mudou bem na hora do clique, então nada foi feito. Confira e clique de novo.",
  "text: That code is wrong or has expired.": "Esse código está errado ou expirou.",
  "text: That could be two numbers. Write {whole} or {decimal}.": "Isso pode ser lido como dois números. Escreva {whole} ou {decimal}.",
  "text: That didn't get through, and wasn't saved. Please try again.": "Isso não chegou ao servidor e não foi salvo. Tente novamente.",
  "text: That didn't go through, because this has changed since you saw it. Please check it and try again.": "Isso não foi feito, porque algo mudou desde que você o viu. Confira e tente novamente.",
  "text: That email address already has an account. If it's yours, sign in.": "Esse e-mail já tem uma conta. Se for sua, entre nela.",
  "text: That isn't a valid email address.": "Esse e-mail não é válido.",
  "text: That isn't a valid name or email address.": "Esse nome ou e-mail não é válido.",
  "text: That isn't your current password.": "Essa não é a sua senha atual.",
  "text: That isn't your password.": "Essa não é a sua senha.",
  "text: That name or email address already has an account.": "Esse nome ou e-mail já tem uma conta.",
  "text: That name or email address already has an account. If it's yours, sign in.": "Esse nome ou e-mail já tem uma conta. Se for sua, entre nela.",
  "text: That office has been removed.": "Esse cargo foi removido.",
  "text: That password is too common.": "Essa senha é comum demais.",
  "text: That person has no account.": "Essa pessoa não tem conta.",
  "text: That person isn't a candidate in this election.": "Essa pessoa não concorre nesta eleição.",
  "text: That person's account is disabled.": "A conta dessa pessoa está desativada.",
  "text: That statement has been removed.": "Essa afirmação foi removida.",
  "text: That statement isn't for your office.": "Essa afirmação não é para o seu cargo.",
  "text: That statement isn't in this election.": "Essa afirmação não faz parte desta eleição.",
  "text: That was saved, but the server's reply was lost. Please reload the page.": "Isso foi salvo, mas a resposta do servidor se perdeu. Recarregue a página.",
  "text: That was saved, but this page couldn't be brought up to date. {reason}": "Isso foi salvo, mas não foi possível atualizar esta página. {reason}",
  "text: That was saved, but this page is out of date. Please reload it.": "Isso foi salvo, mas esta página está desatualizada. Recarregue-a.",
  "text: That was the same as your earlier try, so it's been saved only once.": "Isso era igual à sua tentativa anterior, então foi salvo só uma vez.",
  "text: That wasn't saved, because the server can't be reached. Please try again.": "Isso não foi salvo, porque o servidor está inacessível. Tente novamente.",
  "text: That wasn't saved, because this has changed since you opened it. Please check it and try again.": "Isso não foi salvo, porque mudou desde que você o abriu. Confira e tente novamente.",
  "text: The candidates answer the same statements, without seeing each other's replies.": "As candidaturas respondem às mesmas afirmações, sem ver as respostas umas das outras.",
  "text: The candidates' replies haven't been published yet.": "As respostas das candidaturas ainda não foram publicadas.",
  "text: The candidates' replies will be here once the secretary publishes them.": "As respostas das candidaturas aparecerão aqui quando a secretaria publicá-las.",
  "text: The change that this page was checking on was saved after all.": "A alteração que esta página estava verificando foi salva, afinal.",
  "text: The dates are optional, and are only announced. Nothing opens or closes by itself.": "As datas são opcionais e apenas informativas. Nada abre nem fecha sozinho.",
  "text: The election that you chose can't be copied any more. Choose another, or none.": "A eleição que você escolheu não pode mais ser copiada. Escolha outra, ou nenhuma.",
  "text: The form that you sent before this page loaded was saved.": "O formulário que você enviou antes de esta página carregar foi salvo.",
  "text: The form was busy, so it didn't take what you typed: “{text}”": "O formulário estava ocupado e não recebeu o que você digitou: “{text}”",
  "text: The form was busy, so your last press didn't count.": "O formulário estava ocupado, então seu último clique não valeu.",
  "text: The password can't be the name that you sign in with.": "A senha não pode ser o nome que você usa para entrar.",
  "text: The password is too long. It can be at most {count} bytes.": "A senha é longa demais. Ela pode ter no máximo {count} bytes.",
  "text: The password is too long. It can have at most {count} characters.": "A senha é longa demais. Ela pode ter no máximo {count} caracteres.",
  "text: The password is too short. It needs at least {count} characters.": "A senha é curta demais. Ela precisa de pelo menos {count} caracteres.",
  "text: The replies are final. Members' answers are private, so there are no results to see here.": "As respostas são definitivas. As dos associados são privadas, por isso não há resultados aqui.",
  "text: The replies are sealed until you publish them. Not even you can read them.": "As respostas ficam lacradas até você publicá-las. Nem você pode lê-las.",
  "text: The replies have already been published.": "As respostas já foram publicadas.",
  "text: The replies have been published, so the candidates can't be changed.": "As respostas foram publicadas, então as candidaturas não podem ser alteradas.",
  "text: The replies have been published, so yours can't be changed any more.": "As respostas foram publicadas, então as suas não podem mais ser alteradas.",
  "text: The server can't be reached. Please try again.": "O servidor está inacessível. Tente novamente.",
  "text: The server didn't answer. Please try again.": "O servidor não respondeu. Tente novamente.",
  "text: The server isn't answering, so your change may not have been saved. This page will keep checking.": "O servidor não responde, e sua alteração pode não ter sido salva. Esta página continuará verificando.",
  "text: The server refused that.": "O servidor recusou isso.",
  "text: The server refused to sign you out, so you may still be signed in.": "O servidor se recusou a encerrar sua sessão, então ela pode continuar ativa.",
  "text: The statements have gone to the candidates, so they can't be changed.": "As afirmações já foram enviadas às candidaturas, então não podem ser alteradas.",
  "text: The vote can't come before the replies are due.": "A votação não pode ser antes do prazo das respostas.",
  "text: Their email": "E-mail da pessoa",
  "text: Their name": "Nome da pessoa",
  "text: Their role": "Função da pessoa",
  "text: There are no elections yet.": "Ainda não há eleições.",
  "text: There have been too many attempts. Try again later.": "Houve tentativas demais. Tente novamente mais tarde.",
  "text: There have been too many tries. Please wait a while, and try again.": "Houve tentativas demais. Espere um pouco e tente novamente.",
  "text: There's no such election. It may have been deleted.": "Essa eleição não existe. Ela pode ter sido excluída.",
  "text: There's nothing at this address.": "Não há nada neste endereço.",
  "text: There's nothing here.": "Isso não foi encontrado.",
  "text: These couldn't be put back:": "Não foi possível restaurar isto:",
  "text: They get an email, and their replies to what they're no longer asked are set aside.": "A pessoa recebe um e-mail, e suas respostas às afirmações que deixam de valer para ela ficam guardadas à parte.",
  "text: They skipped this, which counts as the greatest possible distance.": "A candidatura pulou esta afirmação, o que conta como a maior distância possível.",
  "text: They're a candidate, so their invitation can't be withdrawn.": "Essa pessoa concorre em uma eleição, então o convite dela não pode ser cancelado.",
  "text: They're already a candidate. To change their office, move them.": "Essa pessoa já concorre nesta eleição. Para trocar o cargo, escolha outro na lista de candidaturas.",
  "text: They're overdue, and may be published at any time.": "O prazo já passou, e as respostas podem ser publicadas a qualquer momento.",
  "text: They're standing in “{election}”, so they can't be a secretary or an admin until it's published.": "Essa pessoa concorre em “{election}”, então não pode ser da secretaria nem da administração até a publicação.",
  "text: This browser is too old for this page, so parts of it may not work.": "Este navegador é antigo demais para esta página, e partes dela podem não funcionar.",
  "text: This changed to “{text}” while you were editing.": "Isto mudou para “{text}” enquanto você editava.",
  "text: This changed while you were editing.": "Isto mudou enquanto você editava.",
  "text: This device can't store all of your changes, so keep this page open.": "Este dispositivo não consegue guardar todas as suas alterações. Mantenha esta página aberta.",
  "text: This device has text that you typed and haven't saved, here or on another screen.": "Este dispositivo guarda um texto que você digitou e não salvou, nesta tela ou em outra.",
  "text: This election": "Esta eleição",
  "text: This election has already been opened.": "Esta eleição já foi aberta.",
  "text: This election has been opened, so its offices can't be changed.": "Esta eleição já foi aberta, então os cargos não podem ser alterados.",
  "text: This form hasn't finished loading. Please try again.": "Este formulário ainda não terminou de carregar. Tente novamente.",
  "text: This is required.": "Este campo é obrigatório.",
  "text: This isn't valid.": "Isto não é válido.",
  "text: This link has been used or has expired.": "Este link já foi usado ou expirou.",
  "text: This matters double to me": "Isto vale em dobro para mim",
  "text: This may already have been saved. Please check once you have a connection, and then say which.": "Isto pode já ter sido salvo. Confira quando tiver conexão e depois informe se foi.",
  "text: This may or may not have been saved. Please check.": "Isto pode ou não ter sido salvo. Confira.",
  "text: This office can't be removed while {candidate} is standing for it.": "Este cargo não pode ser removido enquanto {candidate} concorrer a ele.",
  "text: This office can't be removed while “{statement}” is for it.": "Este cargo não pode ser removido enquanto “{statement}” for destinada a ele.",
  "text: This page changed as it loaded, so nothing was done. Please try again.": "Esta página mudou enquanto carregava, então nada foi feito. Tente novamente.",
  "text: This page changed before you could answer “{text}”": "Esta página mudou antes que você respondesse a “{text}”",
  "text: This page couldn't be brought up to date. It will keep trying.": "Não foi possível atualizar esta página. Ela continuará tentando.",
  "text: This page did not load fully.": "Esta página não carregou por completo.",
  "text: This page has changed, and your text may not have been saved. You had typed: “{text}”": "Esta página mudou, e seu texto pode não ter sido salvo. Você tinha digitado: “{text}”",
  "text: This page is finding out whether this was saved.": "Esta página está verificando se isto foi salvo.",
  "text: This page is out of date. Please reload it.": "Esta página está desatualizada. Recarregue-a.",
  "text: This site can't send email yet.": "Este site ainda não consegue enviar e-mails.",
  "text: This site has no room to save that. Please try again later.": "Este site está sem espaço para salvar isso. Tente novamente mais tarde.",
  "text: This wasn't saved. Please send it again.": "Isto não foi salvo. Envie novamente.",
  "text: This wasn't sent, because what you sent before may have been saved.": "Isto não foi enviado, porque o que você enviou antes pode ter sido salvo.",
  "text: This wasn't sent, because you've continued it in another tab.": "Isto não foi enviado, porque você continuou em outra aba.",
  "text: Those details don't match an account.": "Esses dados não correspondem a nenhuma conta.",
  "text: Title": "Título",
  "text: Topic (optional)": "Tema (opcional)",
  "text: Use theirs": "Usar a outra versão",
  "text: Waiting for the server. Please keep this page open.": "Aguardando o servidor. Mantenha esta página aberta.",
  "text: We've emailed you a code.": "Enviamos um código para o seu e-mail.",
  "text: Welcome": "Boas-vindas",
  "text: What matters double to you counts twice, and what you skipped doesn't count.": "O que vale em dobro para você conta duas vezes, e o que você pulou não conta.",
  "text: What you had typed here has been put back.": "O que você tinha digitado aqui foi restaurado.",
  "text: What you typed for a statement or an office is unsaved, and will be left out.": "O que você digitou em uma afirmação ou um cargo não foi salvo e ficará de fora.",
  "text: Why?": "Por quê?",
  "text: With no offices, all the candidates are compared in one list.": "Sem cargos, todas as candidaturas são comparadas em uma única lista.",
  "text: With none ticked, the statement is for everyone.": "Se nenhum for marcado, a afirmação vale para todos os cargos.",
  "text: Withdraw": "Retirar",
  "text: Withdraw invitation": "Cancelar convite",
  "text: Withdraw reply": "Retirar resposta",
  "text: Withdraw this reply?": "Retirar esta resposta?",
  "text: Write a statement for “{office}” first, since it's asked nothing.": "Antes, escreva uma afirmação para “{office}”, que ainda não tem nenhuma.",
  "text: Write a statement of up to 300 characters.": "Escreva uma afirmação de até 300 caracteres.",
  "text: Write at least one statement first.": "Antes, escreva pelo menos uma afirmação.",
  "text: Write one idea in each statement, so that a candidate can plainly agree or disagree with it.": "Escreva uma ideia por afirmação, para que se possa concordar ou discordar dela com clareza.",
  "text: Write the statements": "Escrever as afirmações",
  "text: Write the statements, and choose the candidates.": "Escreva as afirmações e cadastre as candidaturas.",
  "text: Write your replies": "Escrever suas respostas",
  "text: You": "Você",
  "text: You answer them too, in private, and mark the ones that matter double.": "Você também responde, em sigilo, e marca as que valem em dobro.",
  "text: You aren't a candidate in this election.": "Você não concorre nesta eleição.",
  "text: You aren't allowed to do that.": "Você não tem permissão para fazer isso.",
  "text: You can answer once the secretary has published the candidates' replies.": "Você poderá responder quando a secretaria publicar as respostas das candidaturas.",
  "text: You can't stand in an election that you're running.": "Você não pode concorrer em uma eleição que está conduzindo.",
  "text: You don't have enough storage left for that.": "Você não tem espaço suficiente para isso.",
  "text: You don't have permission to do that.": "Você não tem permissão para fazer isso.",
  "text: You gave the same answer to every statement that you answered for this office.": "Vocês deram a mesma resposta em todas as afirmações deste cargo que você respondeu.",
  "text: You gave the same answer to every statement that you answered.": "Vocês deram a mesma resposta em todas as afirmações que você respondeu.",
  "text: You need an invitation to join.": "Você precisa de um convite para se cadastrar.",
  "text: You removed a row.": "Você removeu uma linha.",
  "text: You see who is closest, and where you disagree most with each of them.": "Você vê quem está mais perto e onde mais diverge de cada candidatura.",
  "text: You sign in with your organization's account, so you can't add another way to sign in.": "Você entra com a conta da sua organização, então não pode adicionar outra forma de entrar.",
  "text: You typed this earlier, and it hasn't been saved.": "Você digitou isto antes, e ainda não foi salvo.",
  "text: You typed this in another tab, and it hasn't been saved.": "Você digitou isto em outra aba, e ainda não foi salvo.",
  "text: You typed {typed}, which this field would take for {value}.": "Você digitou {typed}, que este campo entenderia como {value}.",
  "text: You wrote these for another office. They don't count, and only you can read them, even after publication. They come back if you're asked again.": "Você escreveu isto para outro cargo. Essas respostas não contam, e só você pode lê-las, mesmo após a publicação. Elas voltam se as afirmações valerem de novo para você.",
  "text: You're signed in now. Please try again.": "Agora você já entrou. Tente novamente.",
  "text: You're signed out on this device. Waiting for the server.": "Você saiu neste dispositivo. Aguardando o servidor.",
  "text: You're standing against them, so someone else has to manage their account.": "Você concorre contra essa pessoa, então outra pessoa precisa gerenciar a conta dela.",
  "text: You're standing in this election, so another secretary has to run it.": "Você concorre nesta eleição, então outra pessoa da secretaria precisa conduzi-la.",
  "text: You've already been invited. To choose a password, open the link in your invitation. If that's lost or has expired, ask to be invited again.": "Você já recebeu um convite. Para escolher uma senha, abra o link dele. Se o perdeu ou se ele expirou, peça um novo.",
  "text: You've answered every statement. You can make changes until publication.": "Você respondeu a todas as afirmações. Pode fazer alterações até a publicação.",
  "text: Your account": "Sua conta",
  "text: Your account has been created. Please sign in.": "Sua conta foi criada. Agora, entre nela.",
  "text: Your account may have been created. If you can't sign in, try again.": "Sua conta pode ter sido criada. Se não conseguir entrar, tente novamente.",
  "text: Your answers": "Suas respostas",
  "text: Your biggest disagreement": "Sua maior divergência",
  "text: Your biggest disagreement among those that they answered": "Sua maior divergência entre as que a candidatura respondeu",
  "text: Your biggest disagreement: a statement that they skipped": "Sua maior divergência: uma afirmação que a candidatura pulou",
  "text: Your candidacy": "Sua candidatura",
  "text: Your earlier try may have been saved, so this one wasn't sent. Please check, and try again if you still need to.": "Sua tentativa anterior pode ter sido salva, então esta não foi enviada. Confira e tente novamente, se ainda precisar.",
  "text: Your earlier try was saved, so this one wasn't sent. Please check.": "Sua tentativa anterior foi salva, então esta não foi enviada. Confira.",
  "text: Your introduction is saved.": "Sua apresentação foi salva.",
  "text: Your last change may not have been saved before you left. Please check.": "Sua última alteração pode não ter sido salva antes de você sair. Confira.",
  "text: Your last change wasn't saved before you left.": "Sua última alteração não foi salva antes de você sair.",
  "text: Your matches": "Suas afinidades",
  "text: Your password has been changed.": "Sua senha foi alterada.",
  "text: Your password has been set.": "Sua senha foi definida.",
  "text: Your position": "Sua posição",
  "text: Your replies have been published, and are final.": "Suas respostas foram publicadas e são definitivas.",
  "text: Your session has ended.": "Sua sessão terminou.",
  "text: the request is too large": "Isso é grande demais para ser enviado.",
  "text: then": "depois",
  "text: {reason} An earlier try may have been saved, so please check.": "{reason} Uma tentativa anterior pode ter sido salva. Confira."
}
